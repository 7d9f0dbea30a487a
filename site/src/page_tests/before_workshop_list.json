{"audit":{"stet_version":2,"fleet":{"vehicles":{"T1":{"name":"T1","axles":["steer","drive_dual"]},"R1":{"name":"R1","axles":["free_single","free_single"]},"R2":{"name":"R2","axles":["free_single","free_single"]}},"tires":{"MX730417":{"stet_version":2,"serial":"MX730417","size":"315/80R22.5","place":{"fitted":{"vehicle":"T1","axle":1,"spot":"left"}},"tread":9.0,"odometer":100000,"new_work":[],"note":""},"GY271049":{"stet_version":2,"serial":"GY271049","size":"315/80R22.5","place":{"fitted":{"vehicle":"T1","axle":1,"spot":"right"}},"tread":3.0,"new_work":[],"note":""},"BR518206":{"stet_version":2,"serial":"BR518206","size":"315/80R22.5","place":{"fitted":{"vehicle":"R1","axle":1,"spot":"left"}},"tread":10.0,"odometer":100000,"new_work":[],"note":""}},"retired_tags":[]},"findings":[],"odometers":{},"confirmed":[]},"report":{"date":"2027-03-01","checked":1,"stories":[],"fleet":{"vehicles":{"T1":{"name":"T1","axles":["steer","drive_dual"]},"R1":{"name":"R1","axles":["free_single","free_single"]},"R2":{"name":"R2","axles":["free_single","free_single"]}},"tires":{"MX730417":{"stet_version":2,"serial":"MX730417","size":"315/80R22.5","place":{"fitted":{"vehicle":"T1","axle":1,"spot":"left"}},"tread":9.0,"odometer":100000,"new_work":[],"note":""},"GY271049":{"stet_version":2,"serial":"GY271049","size":"315/80R22.5","place":{"fitted":{"vehicle":"T1","axle":1,"spot":"right"}},"tread":3.0,"new_work":[],"note":""},"BR518206":{"stet_version":2,"serial":"BR518206","size":"315/80R22.5","place":{"fitted":{"vehicle":"R1","axle":1,"spot":"left"}},"tread":10.0,"odometer":100000,"new_work":[],"note":""}},"retired_tags":[]}},"is_sample":false}
