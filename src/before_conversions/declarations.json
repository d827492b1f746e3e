{"items":[{"declaration":"066464bbe9c1b0aac615917208f3022f","version":0,"draft":"066464bbe9c1b0aac615917208f3022f","power":"066464bbe9b5f8eb8ee0daa468462808","prepared":{"by":"066464bbe9aa40f2a6360378b3088cec","at":"2027-01-06T11:07:52.430Z"},"approved":{"by":"066464bbe9ae28f94f7316d99a347e01","at":"2027-01-06T11:07:52.432Z"},"lodged":{"by":"066464bbe9aa40f2a6360378b3088cec","at":"2027-01-06T11:07:52.433Z"},"currency":"USD","basis":"value","goods_value":233.33,"freight":10.00,"customs_value":243.33}],"next":null}