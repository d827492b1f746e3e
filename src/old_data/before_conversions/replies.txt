declarations {"items":[{"declaration":"066464bbe9c1b0aac615917208f3022f","version":0,"draft":"066464bbe9c1b0aac615917208f3022f","power":"066464bbe9b5f8eb8ee0daa468462808","prepared":{"by":"066464bbe9aa40f2a6360378b3088cec","at":"2027-01-06T11:07:52.430Z"},"approved":{"by":"066464bbe9ae28f94f7316d99a347e01","at":"2027-01-06T11:07:52.432Z"},"lodged":{"by":"066464bbe9aa40f2a6360378b3088cec","at":"2027-01-06T11:07:52.433Z"},"currency":"USD","basis":"value","goods_value":233.33,"freight":10.00,"customs_value":243.33}],"next":null}
drafts {"items":[{"id":"066464bbe9c1b0aac615917208f3022f","status":"lodged","revision":1,"is_outdated":false,"prepared":{"by":"066464bbe9aa40f2a6360378b3088cec","at":"2027-01-06T11:07:52.430Z"},"approved":{"by":"066464bbe9ae28f94f7316d99a347e01","at":"2027-01-06T11:07:52.432Z"},"currency":"USD","basis":"value","goods_value":233.33,"freight":10.00,"customs_value":243.33},{"id":"066464bbe9d5385397e73818ee7d9bb4","status":"approved","revision":1,"is_outdated":false,"prepared":{"by":"066464bbe9aa40f2a6360378b3088cec","at":"2027-01-06T11:07:52.435Z"},"approved":{"by":"066464bbe9ae28f94f7316d99a347e01","at":"2027-01-06T11:07:52.437Z"},"currency":"USD","basis":"value","goods_value":66.67,"freight":5.00,"customs_value":71.67}],"next":null}
declarations/066464bbe9c1b0aac615917208f3022f {"declaration":"066464bbe9c1b0aac615917208f3022f","version":0,"draft":"066464bbe9c1b0aac615917208f3022f","power":"066464bbe9b5f8eb8ee0daa468462808","prepared":{"by":"066464bbe9aa40f2a6360378b3088cec","at":"2027-01-06T11:07:52.430Z"},"approved":{"by":"066464bbe9ae28f94f7316d99a347e01","at":"2027-01-06T11:07:52.432Z"},"lodged":{"by":"066464bbe9aa40f2a6360378b3088cec","at":"2027-01-06T11:07:52.433Z"},"currency":"USD","basis":"value","goods_value":233.33,"freight":10.00,"customs_value":243.33,"lines":[{"invoice":"066464bbe9b9e0676fbb77f17329428f","line":1,"description":"Bolts","quantity":1,"weight_kg":12.500,"value":200.00,"freight":8.57,"customs_value":208.57},{"invoice":"066464bbe9b9e0676fbb77f17329428f","line":2,"description":"Nuts","quantity":1,"weight_kg":12.500,"value":33.33,"freight":1.43,"customs_value":34.76}]}
drafts/066464bbe9d5385397e73818ee7d9bb4 {"id":"066464bbe9d5385397e73818ee7d9bb4","status":"approved","revision":1,"is_outdated":false,"prepared":{"by":"066464bbe9aa40f2a6360378b3088cec","at":"2027-01-06T11:07:52.435Z"},"approved":{"by":"066464bbe9ae28f94f7316d99a347e01","at":"2027-01-06T11:07:52.437Z"},"currency":"USD","basis":"value","goods_value":66.67,"freight":5.00,"customs_value":71.67,"lines":[{"invoice":"066464bbe9b9e0676fbb77f17329428f","line":2,"description":"Nuts","quantity":2,"weight_kg":25.000,"value":66.67,"freight":5.00,"customs_value":71.67}]}
