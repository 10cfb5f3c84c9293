{"title":"IT for the new office","currency":"usd","term":36,"vendors":{"a":"Harbor","b":"Kestrel"},"needs":[
{"id":1,"name":"Cabling","estimates":{}},
{"id":2,"name":"Network switches","estimates":{}},
{"id":3,"name":"Wi-Fi","estimates":{}},
{"id":4,"name":"Firewall","estimates":{}},
{"id":5,"name":"Door entry","estimates":{}},
{"id":6,"name":"Desk phones","estimates":{}},
{"id":7,"name":"Meeting room video","estimates":{"a":{"low":650000,"high":900000,"billing":"once"}}},
{"id":8,"name":"Help desk","estimates":{}},
{"id":9,"name":"Off-site backup","estimates":{"a":{"low":10000,"high":42000,"billing":"monthly"}}},
{"id":10,"name":"Data migration","estimates":{"a":{"low":400000,"high":700000,"billing":"once"}}},
{"id":11,"name":"Staff training","estimates":{"b":{"low":100000,"high":250000,"billing":"once"}}}
],"lines":[
{"id":12,"side":"a","name":"Network fit-out, lump sum","price":4800000,"billing":"once","free_months":0,"need_ids":[1,2,3,4]},
{"id":13,"side":"a","name":"Phones and entry package","price":1480000,"billing":"once","free_months":0,"need_ids":[5,6]},
{"id":14,"side":"a","name":"Support contract","price":540000,"billing":"yearly","free_months":12,"need_ids":[8]},
{"id":15,"side":"a","name":"Handover day","price":150000,"billing":"once","free_months":0,"need_ids":[11]},
{"id":16,"side":"b","name":"Site survey","price":90000,"billing":"once","free_months":0,"need_ids":[1,3]},
{"id":17,"side":"b","name":"96 cable runs","price":912000,"billing":"once","free_months":0,"need_ids":[1]},
{"id":18,"side":"b","name":"Patch panels","price":78000,"billing":"once","free_months":0,"need_ids":[1]},
{"id":19,"side":"b","name":"Wall outlets","price":115000,"billing":"once","free_months":0,"need_ids":[1]},
{"id":20,"side":"b","name":"Cable testing","price":96000,"billing":"once","free_months":0,"need_ids":[1]},
{"id":21,"side":"b","name":"Rack and battery","price":234000,"billing":"once","free_months":0,"need_ids":[1,2]},
{"id":22,"side":"b","name":"3 switches","price":597000,"billing":"once","free_months":0,"need_ids":[2]},
{"id":23,"side":"b","name":"Switch setup","price":85000,"billing":"once","free_months":0,"need_ids":[2]},
{"id":24,"side":"b","name":"8 access points","price":312000,"billing":"once","free_months":0,"need_ids":[3]},
{"id":25,"side":"b","name":"Access point mounting","price":64000,"billing":"once","free_months":0,"need_ids":[3]},
{"id":26,"side":"b","name":"Guest network","price":38000,"billing":"once","free_months":0,"need_ids":[3,4]},
{"id":27,"side":"b","name":"Firewall appliance","price":289000,"billing":"once","free_months":0,"need_ids":[4]},
{"id":28,"side":"b","name":"Firewall rules and VPN","price":110000,"billing":"once","free_months":0,"need_ids":[4]},
{"id":29,"side":"b","name":"Door intercom","price":118000,"billing":"once","free_months":0,"need_ids":[5]},
{"id":30,"side":"b","name":"3 badge readers","price":189000,"billing":"once","free_months":0,"need_ids":[5]},
{"id":31,"side":"b","name":"40 handsets","price":556000,"billing":"once","free_months":0,"need_ids":[6]},
{"id":32,"side":"b","name":"Phone system setup","price":140000,"billing":"once","free_months":0,"need_ids":[6]},
{"id":33,"side":"b","name":"Number porting","price":32000,"billing":"once","free_months":0,"need_ids":[6]},
{"id":34,"side":"b","name":"2 conference phones","price":109000,"billing":"once","free_months":0,"need_ids":[6,7]},
{"id":35,"side":"b","name":"2 room displays","price":278000,"billing":"once","free_months":0,"need_ids":[7]},
{"id":36,"side":"b","name":"2 video bars","price":319800,"billing":"once","free_months":0,"need_ids":[7]},
{"id":37,"side":"b","name":"Room installation","price":75000,"billing":"once","free_months":0,"need_ids":[7]},
{"id":38,"side":"b","name":"Help desk onboarding","price":60000,"billing":"once","free_months":0,"need_ids":[8]},
{"id":39,"side":"b","name":"Backup appliance","price":145000,"billing":"once","free_months":0,"need_ids":[9]},
{"id":40,"side":"b","name":"Mailbox migration","price":220000,"billing":"once","free_months":0,"need_ids":[10]},
{"id":41,"side":"b","name":"File server migration","price":190000,"billing":"once","free_months":0,"need_ids":[10]},
{"id":42,"side":"b","name":"Weekend cutover","price":125000,"billing":"once","free_months":0,"need_ids":[10]},
{"id":43,"side":"b","name":"Project management","price":240000,"billing":"once","free_months":0,"need_ids":[]},
{"id":44,"side":"b","name":"Delivery","price":38550,"billing":"once","free_months":0,"need_ids":[]},
{"id":45,"side":"b","name":"Volume discount","price":-150000,"billing":"once","free_months":0,"need_ids":[]},
{"id":46,"side":"b","name":"Managed service","price":105000,"billing":"monthly","free_months":0,"need_ids":[8,9]}
],"next_id":47}
