{"audit":{"stet_version":2,"fleet":{"vehicles":{"T1":{"name":"T1","axles":["steer","drive_dual"]},"R1":{"name":"R1","axles":["free_single","free_single"]},"R2":{"name":"R2","axles":["free_single","free_single"]}},"tires":{"MX730417":{"stet_version":2,"serial":"MX730417","size":"315/80R22.5","place":{"fitted":{"vehicle":"T1","axle":1,"spot":"left"}},"tread":7.4,"odometer":120000,"new_work":[],"needs_measuring":false,"note":""},"GY271049":{"stet_version":2,"serial":"GY271049","size":"315/80R22.5","place":{"fitted":{"vehicle":"T1","axle":1,"spot":"right"}},"tread":4.0,"odometer":100000,"new_work":[],"needs_measuring":false,"note":""},"BR518206":{"stet_version":2,"serial":"BR518206","size":"315/80R22.5","place":{"fitted":{"vehicle":"R1","axle":1,"spot":"left"}},"tread":10.0,"odometer":100000,"new_work":[],"needs_measuring":false,"note":""}},"odometers":{"T1":120000,"R1":100000},"retired_tags":[]},"findings":[[{"vehicle":"T1","axle":1,"spot":"left"},{"tire":{"serial":"MX730417","size":"315/80R22.5","tread":6.2}}]],"odometers":{"T1":135000},"confirmed":[]},"report":{"date":"2027-03-01","checked":1,"stories":[],"fleet":{"vehicles":{"T1":{"name":"T1","axles":["steer","drive_dual"]},"R1":{"name":"R1","axles":["free_single","free_single"]},"R2":{"name":"R2","axles":["free_single","free_single"]}},"tires":{"MX730417":{"stet_version":2,"serial":"MX730417","size":"315/80R22.5","place":{"fitted":{"vehicle":"T1","axle":1,"spot":"left"}},"tread":7.4,"odometer":120000,"new_work":[],"needs_measuring":false,"note":""},"GY271049":{"stet_version":2,"serial":"GY271049","size":"315/80R22.5","place":{"fitted":{"vehicle":"T1","axle":1,"spot":"right"}},"tread":4.0,"odometer":100000,"new_work":[],"needs_measuring":false,"note":""},"BR518206":{"stet_version":2,"serial":"BR518206","size":"315/80R22.5","place":{"fitted":{"vehicle":"R1","axle":1,"spot":"left"}},"tread":10.0,"odometer":100000,"new_work":[],"needs_measuring":false,"note":""}},"odometers":{"T1":120000,"R1":100000},"retired_tags":[]},"workshop_list":{"limits":{"steer":3.0,"drive":2.0,"trailing":2.0,"twins":4.0,"look_ahead":30000},"now":[{"tire":{"wheel":{"vehicle":"T1","axle":1,"spot":"right"},"axle":"steer","serial":"GY271049","size":"315/80R22.5","depth":2.4,"is_read":false,"is_estimated":true,"rate":{"tenths":80,"km":100000}}}],"soon":[],"twins":[]}},"is_sample":false,"limits":{"steer":3.0,"drive":2.0,"trailing":2.0,"twins":4.0,"look_ahead":30000}}
