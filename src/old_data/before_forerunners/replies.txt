invoices {"items":[{"id":"066468a69609786e8845a81f7b5ad8f0","number":"H-1","supplier":"Forge","currency":"USD","value":100.00,"recorded":{"by":"066468a695f5f0ef60bb62ac9eb360c8","at":"2027-01-06T15:48:14.491Z"}},{"id":"066468a6960d6003d24cec78faad4871","number":"h-1 ","supplier":"Forge","currency":"USD","value":100.00,"recorded":{"by":"066468a695f5f0ef60bb62ac9eb360c8","at":"2027-01-06T15:48:14.492Z"}},{"id":"066468a6961530e1941147ef5a5a62b6","number":"J-1","supplier":"Forge","currency":"USD","value":100.00,"recorded":{"by":"066468a695f5f0ef60bb62ac9eb360c8","at":"2027-01-06T15:48:14.494Z"},"replaced_by":"066468a69630888356cf49c58fb7f203"},{"id":"066468a69630888356cf49c58fb7f203","number":"J-1R","supplier":"Forge","currency":"USD","value":100.00,"recorded":{"by":"066468a695f5f0ef60bb62ac9eb360c8","at":"2027-01-06T15:48:14.501Z"},"replaces":"066468a6961530e1941147ef5a5a62b6"},{"id":"066468a696441062408fd80e3689081f","number":"K-1","supplier":"Forge","currency":"USD","value":100.00,"recorded":{"by":"066468a695f5f0ef60bb62ac9eb360c8","at":"2027-01-06T15:48:14.506Z"}}],"next":null}
invoices?open=true {"items":[{"id":"066468a69609786e8845a81f7b5ad8f0","number":"H-1","supplier":"Forge","currency":"USD","value":100.00,"recorded":{"by":"066468a695f5f0ef60bb62ac9eb360c8","at":"2027-01-06T15:48:14.491Z"}},{"id":"066468a6960d6003d24cec78faad4871","number":"h-1 ","supplier":"Forge","currency":"USD","value":100.00,"recorded":{"by":"066468a695f5f0ef60bb62ac9eb360c8","at":"2027-01-06T15:48:14.492Z"}},{"id":"066468a696441062408fd80e3689081f","number":"K-1","supplier":"Forge","currency":"USD","value":100.00,"recorded":{"by":"066468a695f5f0ef60bb62ac9eb360c8","at":"2027-01-06T15:48:14.506Z"}}],"next":null}
declarations {"items":[{"declaration":"066468a6961d003dd1c0dd3ba2588716","version":0,"draft":"066468a6961d003dd1c0dd3ba2588716","power":"066468a69601a80458eb40293a5275b8","prepared":{"by":"066468a695f5f0ef60bb62ac9eb360c8","at":"2027-01-06T15:48:14.496Z"},"approved":{"by":"066468a695fdc06618055fd56f2963bb","at":"2027-01-06T15:48:14.498Z"},"lodged":{"by":"066468a695f5f0ef60bb62ac9eb360c8","at":"2027-01-06T15:48:14.499Z"},"currency":"USD","basis":"value","goods_value":100.00,"freight":0.00,"customs_value":100.00},{"declaration":"066468a6963470adc18b273b6f05a765","version":0,"draft":"066468a6963470adc18b273b6f05a765","power":"066468a69601a80458eb40293a5275b8","prepared":{"by":"066468a695f5f0ef60bb62ac9eb360c8","at":"2027-01-06T15:48:14.502Z"},"approved":{"by":"066468a695fdc06618055fd56f2963bb","at":"2027-01-06T15:48:14.504Z"},"lodged":{"by":"066468a695f5f0ef60bb62ac9eb360c8","at":"2027-01-06T15:48:14.505Z"},"currency":"USD","basis":"value","goods_value":100.00,"freight":0.00,"customs_value":100.00},{"declaration":"066468a69647f85c8346f2f9a888381d","version":0,"draft":"066468a69647f85c8346f2f9a888381d","power":"066468a69601a80458eb40293a5275b8","prepared":{"by":"066468a695f5f0ef60bb62ac9eb360c8","at":"2027-01-06T15:48:14.507Z"},"approved":{"by":"066468a695fdc06618055fd56f2963bb","at":"2027-01-06T15:48:14.510Z"},"lodged":{"by":"066468a695f5f0ef60bb62ac9eb360c8","at":"2027-01-06T15:48:14.511Z"},"currency":"USD","basis":"value","goods_value":20.00,"freight":0.00,"customs_value":20.00}],"next":null}
drafts {"items":[{"id":"066468a6961d003dd1c0dd3ba2588716","status":"lodged","revision":1,"is_outdated":false,"prepared":{"by":"066468a695f5f0ef60bb62ac9eb360c8","at":"2027-01-06T15:48:14.496Z"},"approved":{"by":"066468a695fdc06618055fd56f2963bb","at":"2027-01-06T15:48:14.498Z"},"currency":"USD","basis":"value","goods_value":100.00,"freight":0.00,"customs_value":100.00},{"id":"066468a6963470adc18b273b6f05a765","status":"lodged","revision":1,"is_outdated":false,"prepared":{"by":"066468a695f5f0ef60bb62ac9eb360c8","at":"2027-01-06T15:48:14.502Z"},"approved":{"by":"066468a695fdc06618055fd56f2963bb","at":"2027-01-06T15:48:14.504Z"},"currency":"USD","basis":"value","goods_value":100.00,"freight":0.00,"customs_value":100.00},{"id":"066468a69647f85c8346f2f9a888381d","status":"lodged","revision":1,"is_outdated":false,"prepared":{"by":"066468a695f5f0ef60bb62ac9eb360c8","at":"2027-01-06T15:48:14.507Z"},"approved":{"by":"066468a695fdc06618055fd56f2963bb","at":"2027-01-06T15:48:14.510Z"},"currency":"USD","basis":"value","goods_value":20.00,"freight":0.00,"customs_value":20.00},{"id":"066468a6965b802b0f1a5165ce55735c","status":"approved","revision":1,"amends":{"declaration":"066468a69647f85c8346f2f9a888381d","based_on":0,"reason":"Rebilled"},"is_outdated":false,"prepared":{"by":"066468a695f5f0ef60bb62ac9eb360c8","at":"2027-01-06T15:48:14.512Z"},"approved":{"by":"066468a695fdc06618055fd56f2963bb","at":"2027-01-06T15:48:14.514Z"},"currency":"USD","basis":"value","goods_value":100.00,"freight":0.00,"customs_value":100.00}],"next":null}
drafts/066468a6965b802b0f1a5165ce55735c {"id":"066468a6965b802b0f1a5165ce55735c","status":"approved","revision":1,"amends":{"declaration":"066468a69647f85c8346f2f9a888381d","based_on":0,"reason":"Rebilled"},"is_outdated":false,"prepared":{"by":"066468a695f5f0ef60bb62ac9eb360c8","at":"2027-01-06T15:48:14.512Z"},"approved":{"by":"066468a695fdc06618055fd56f2963bb","at":"2027-01-06T15:48:14.514Z"},"currency":"USD","basis":"value","goods_value":100.00,"freight":0.00,"customs_value":100.00,"lines":[{"invoice":"066468a696441062408fd80e3689081f","line":1,"description":"Bolts","quantity":10,"weight_kg":1.000,"value":100.00,"freight":0.00,"customs_value":100.00}]}
invoices/066468a69609786e8845a81f7b5ad8f0 {"id":"066468a69609786e8845a81f7b5ad8f0","number":"H-1","supplier":"Forge","currency":"USD","value":100.00,"recorded":{"by":"066468a695f5f0ef60bb62ac9eb360c8","at":"2027-01-06T15:48:14.491Z"},"lines":[{"line":1,"description":"Bolts","quantity":10,"value":100.00,"weight_kg":1.000,"quantity_left":10,"value_left":100.00}],"declarations":[]}
invoices/066468a6960d6003d24cec78faad4871 {"id":"066468a6960d6003d24cec78faad4871","number":"h-1 ","supplier":"Forge","currency":"USD","value":100.00,"recorded":{"by":"066468a695f5f0ef60bb62ac9eb360c8","at":"2027-01-06T15:48:14.492Z"},"lines":[{"line":1,"description":"Bolts","quantity":10,"value":100.00,"weight_kg":1.000,"quantity_left":10,"value_left":100.00}],"declarations":[]}
invoices/066468a6961530e1941147ef5a5a62b6 {"id":"066468a6961530e1941147ef5a5a62b6","number":"J-1","supplier":"Forge","currency":"USD","value":100.00,"recorded":{"by":"066468a695f5f0ef60bb62ac9eb360c8","at":"2027-01-06T15:48:14.494Z"},"replaced_by":"066468a69630888356cf49c58fb7f203","lines":[{"line":1,"description":"Bolts","quantity":10,"value":100.00,"weight_kg":1.000,"quantity_left":0,"value_left":0.00}],"declarations":["066468a6961d003dd1c0dd3ba2588716"]}
invoices/066468a69630888356cf49c58fb7f203 {"id":"066468a69630888356cf49c58fb7f203","number":"J-1R","supplier":"Forge","currency":"USD","value":100.00,"recorded":{"by":"066468a695f5f0ef60bb62ac9eb360c8","at":"2027-01-06T15:48:14.501Z"},"replaces":"066468a6961530e1941147ef5a5a62b6","lines":[{"line":1,"description":"Bolts","quantity":10,"value":100.00,"weight_kg":1.000,"quantity_left":0,"value_left":0.00}],"declarations":["066468a6963470adc18b273b6f05a765"]}
invoices/066468a696441062408fd80e3689081f {"id":"066468a696441062408fd80e3689081f","number":"K-1","supplier":"Forge","currency":"USD","value":100.00,"recorded":{"by":"066468a695f5f0ef60bb62ac9eb360c8","at":"2027-01-06T15:48:14.506Z"},"lines":[{"line":1,"description":"Bolts","quantity":10,"value":100.00,"weight_kg":1.000,"quantity_left":8,"value_left":80.00}],"declarations":["066468a69647f85c8346f2f9a888381d"]}
declarations/066468a6961d003dd1c0dd3ba2588716 {"declaration":"066468a6961d003dd1c0dd3ba2588716","version":0,"draft":"066468a6961d003dd1c0dd3ba2588716","power":"066468a69601a80458eb40293a5275b8","prepared":{"by":"066468a695f5f0ef60bb62ac9eb360c8","at":"2027-01-06T15:48:14.496Z"},"approved":{"by":"066468a695fdc06618055fd56f2963bb","at":"2027-01-06T15:48:14.498Z"},"lodged":{"by":"066468a695f5f0ef60bb62ac9eb360c8","at":"2027-01-06T15:48:14.499Z"},"currency":"USD","basis":"value","goods_value":100.00,"freight":0.00,"customs_value":100.00,"lines":[{"invoice":"066468a6961530e1941147ef5a5a62b6","line":1,"description":"Bolts","quantity":10,"weight_kg":1.000,"value":100.00,"freight":0.00,"customs_value":100.00}]}
declarations/066468a6963470adc18b273b6f05a765 {"declaration":"066468a6963470adc18b273b6f05a765","version":0,"draft":"066468a6963470adc18b273b6f05a765","power":"066468a69601a80458eb40293a5275b8","prepared":{"by":"066468a695f5f0ef60bb62ac9eb360c8","at":"2027-01-06T15:48:14.502Z"},"approved":{"by":"066468a695fdc06618055fd56f2963bb","at":"2027-01-06T15:48:14.504Z"},"lodged":{"by":"066468a695f5f0ef60bb62ac9eb360c8","at":"2027-01-06T15:48:14.505Z"},"currency":"USD","basis":"value","goods_value":100.00,"freight":0.00,"customs_value":100.00,"lines":[{"invoice":"066468a69630888356cf49c58fb7f203","line":1,"description":"Bolts","quantity":10,"weight_kg":1.000,"value":100.00,"freight":0.00,"customs_value":100.00}]}
declarations/066468a69647f85c8346f2f9a888381d {"declaration":"066468a69647f85c8346f2f9a888381d","version":0,"draft":"066468a69647f85c8346f2f9a888381d","power":"066468a69601a80458eb40293a5275b8","prepared":{"by":"066468a695f5f0ef60bb62ac9eb360c8","at":"2027-01-06T15:48:14.507Z"},"approved":{"by":"066468a695fdc06618055fd56f2963bb","at":"2027-01-06T15:48:14.510Z"},"lodged":{"by":"066468a695f5f0ef60bb62ac9eb360c8","at":"2027-01-06T15:48:14.511Z"},"currency":"USD","basis":"value","goods_value":20.00,"freight":0.00,"customs_value":20.00,"lines":[{"invoice":"066468a696441062408fd80e3689081f","line":1,"description":"Bolts","quantity":2,"weight_kg":0.200,"value":20.00,"freight":0.00,"customs_value":20.00}]}
