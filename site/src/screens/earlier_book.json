{"bistro":"Chez Nous","wines":[{"id":2,"details":{"name":"Morgon","producer":"Duval","region":"","style":"red","bottle_size":750,"glass_size":120,"glass_price":8.50,"keeps_days":3,"estimate":6},"vintages":[{"id":3,"year":2021,"window":{"from":2022,"through":2028},"price":44.00,"stock":{"size":750,"racks":[[1,0]],"holds":[],"opened":[{"opened_on":"2027-02-20","size":750,"poured":750,"left":0},{"opened_on":"2027-02-20","size":750,"poured":450,"cooked":300,"left":0}],"received":12,"sold":10,"lost":0}},{"id":4,"year":2023,"window":{"from":2024,"through":2029},"price":42.00,"stock":{"size":750,"racks":[[1,24]],"holds":[],"opened":[],"received":24,"sold":0,"lost":0}}],"in_service":3,"prefers_estimate":false},{"id":5,"details":{"name":"Sancerre","producer":"Roux","region":"","style":"white","bottle_size":750,"glass_size":120,"glass_price":9.00,"keeps_days":3,"estimate":6},"vintages":[{"id":6,"year":2024,"window":{"from":2025,"through":2030},"price":48.00,"stock":{"size":750,"racks":[[1,6]],"holds":[[9,2]],"opened":[],"received":6,"sold":0,"lost":0}}],"prefers_estimate":false},{"id":7,"details":{"name":"Sancerre","producer":"Roux","region":"","style":"red","bottle_size":1500,"glass_size":120,"keeps_days":3,"estimate":6},"vintages":[{"id":8,"year":2024,"window":{"from":2025,"through":2030},"price":98.00,"stock":{"size":1500,"racks":[[1,3]],"holds":[],"opened":[],"received":3,"sold":0,"lost":0}}],"prefers_estimate":false}],"bins":[{"id":1,"name":"Rack","capacity":100}],"parties":[{"id":9,"name":"Wedding","day":"2027-03-20"}],"journal":{"entries":[{"day":"2027-01-30","vintage":3,"movement":"delivered","ml":9000},{"day":"2027-01-30","vintage":4,"movement":"delivered","ml":18000},{"day":"2027-02-10","vintage":3,"movement":"sold","ml":7500},{"day":"2027-02-20","vintage":3,"movement":"poured","ml":1200},{"day":"2027-02-25","vintage":3,"movement":"cooked","ml":300},{"day":"2027-03-01","vintage":6,"movement":"delivered","ml":4500},{"day":"2027-03-01","vintage":8,"movement":"delivered","ml":4500}],"former_holds":[{"day":"2027-03-01","vintage":6,"bottles":0}]},"last_id":9,"is_sample":false}
