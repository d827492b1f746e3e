{"items":[{"id":"066464bbe9c1b0aac615917208f3022f","status":"lodged","revision":1,"is_outdated":false,"prepared":{"by":"066464bbe9aa40f2a6360378b3088cec","at":"2027-01-06T11:07:52.430Z"},"approved":{"by":"066464bbe9ae28f94f7316d99a347e01","at":"2027-01-06T11:07:52.432Z"},"currency":"USD","basis":"value","goods_value":233.33,"freight":10.00,"customs_value":243.33},{"id":"066464bbe9d5385397e73818ee7d9bb4","status":"approved","revision":1,"is_outdated":false,"prepared":{"by":"066464bbe9aa40f2a6360378b3088cec","at":"2027-01-06T11:07:52.435Z"},"approved":{"by":"066464bbe9ae28f94f7316d99a347e01","at":"2027-01-06T11:07:52.437Z"},"currency":"USD","basis":"value","goods_value":66.67,"freight":5.00,"customs_value":71.67}],"next":null}