{"declaration":"066464bbe9c1b0aac615917208f3022f","version":0,"draft":"066464bbe9c1b0aac615917208f3022f","power":"066464bbe9b5f8eb8ee0daa468462808","prepared":{"by":"066464bbe9aa40f2a6360378b3088cec","at":"2027-01-06T11:07:52.430Z"},"approved":{"by":"066464bbe9ae28f94f7316d99a347e01","at":"2027-01-06T11:07:52.432Z"},"lodged":{"by":"066464bbe9aa40f2a6360378b3088cec","at":"2027-01-06T11:07:52.433Z"},"currency":"USD","basis":"value","goods_value":233.33,"freight":10.00,"customs_value":243.33,"lines":[{"invoice":"066464bbe9b9e0676fbb77f17329428f","line":1,"description":"Bolts","quantity":1,"weight_kg":12.500,"value":200.00,"freight":8.57,"customs_value":208.57},{"invoice":"066464bbe9b9e0676fbb77f17329428f","line":2,"description":"Nuts","quantity":1,"weight_kg":12.500,"value":33.33,"freight":1.43,"customs_value":34.76}]}