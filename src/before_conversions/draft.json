{"id":"066464bbe9d5385397e73818ee7d9bb4","status":"approved","revision":1,"is_outdated":false,"prepared":{"by":"066464bbe9aa40f2a6360378b3088cec","at":"2027-01-06T11:07:52.435Z"},"approved":{"by":"066464bbe9ae28f94f7316d99a347e01","at":"2027-01-06T11:07:52.437Z"},"currency":"USD","basis":"value","goods_value":66.67,"freight":5.00,"customs_value":71.67,"lines":[{"invoice":"066464bbe9b9e0676fbb77f17329428f","line":2,"description":"Nuts","quantity":2,"weight_kg":25.000,"value":66.67,"freight":5.00,"customs_value":71.67}]}