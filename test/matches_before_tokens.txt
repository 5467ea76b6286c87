OK 1 0
MATCH {"subscription":1,"number":11,"ad":{"id":"h-11","seller":"s11","model":"h","condition":"used","city":"lagos","price":1000},"posted":"2027-03-01T09:00:00.321Z","rank":1,"out_of":11,"median":200000,"caution":true,"scope":"city","group":[{"ad":{"id":"h-10","seller":"s10","model":"h","condition":"used","city":"lagos","price":200000},"posted":"2027-03-01T09:00:00.213Z"},{"ad":{"id":"h-9","seller":"s9","model":"h","condition":"used","city":"lagos","price":200000},"posted":"2027-03-01T09:00:00.209Z"},{"ad":{"id":"h-8","seller":"s8","model":"h","condition":"used","city":"lagos","price":200000},"posted":"2027-03-01T09:00:00.205Z"},{"ad":{"id":"h-7","seller":"s7","model":"h","condition":"used","city":"lagos","price":200000},"posted":"2027-03-01T09:00:00.201Z"},{"ad":{"id":"h-6","seller":"s6","model":"h","condition":"used","city":"lagos","price":200000},"posted":"2027-03-01T09:00:00.197Z"},{"ad":{"id":"h-5","seller":"s5","model":"h","condition":"used","city":"lagos","price":200000},"posted":"2027-03-01T09:00:00.193Z"},{"ad":{"id":"h-4","seller":"s4","model":"h","condition":"used","city":"lagos","price":200000},"posted":"2027-03-01T09:00:00.189Z"},{"ad":{"id":"h-3","seller":"s3","model":"h","condition":"used","city":"lagos","price":200000},"posted":"2027-03-01T09:00:00.185Z"},{"ad":{"id":"h-2","seller":"s2","model":"h","condition":"used","city":"lagos","price":200000},"posted":"2027-03-01T09:00:00.181Z"},{"ad":{"id":"h-1","seller":"s1","model":"h","condition":"used","city":"lagos","price":200000},"posted":"2027-03-01T09:00:00.177Z"}]}
MATCH {"subscription":1,"number":12,"ad":{"id":"t8","seller":"bola","model":"h","condition":"used","city":"lagos","price":150000},"posted":"2027-03-01T09:00:00.430Z","rank":2,"out_of":12,"median":200000,"caution":false,"scope":"city","group":[{"ad":{"id":"h-11","seller":"s11","model":"h","condition":"used","city":"lagos","price":1000},"posted":"2027-03-01T09:00:00.321Z"},{"ad":{"id":"h-10","seller":"s10","model":"h","condition":"used","city":"lagos","price":200000},"posted":"2027-03-01T09:00:00.213Z"},{"ad":{"id":"h-9","seller":"s9","model":"h","condition":"used","city":"lagos","price":200000},"posted":"2027-03-01T09:00:00.209Z"},{"ad":{"id":"h-8","seller":"s8","model":"h","condition":"used","city":"lagos","price":200000},"posted":"2027-03-01T09:00:00.205Z"},{"ad":{"id":"h-7","seller":"s7","model":"h","condition":"used","city":"lagos","price":200000},"posted":"2027-03-01T09:00:00.201Z"},{"ad":{"id":"h-6","seller":"s6","model":"h","condition":"used","city":"lagos","price":200000},"posted":"2027-03-01T09:00:00.197Z"},{"ad":{"id":"h-5","seller":"s5","model":"h","condition":"used","city":"lagos","price":200000},"posted":"2027-03-01T09:00:00.193Z"},{"ad":{"id":"h-4","seller":"s4","model":"h","condition":"used","city":"lagos","price":200000},"posted":"2027-03-01T09:00:00.189Z"},{"ad":{"id":"h-3","seller":"s3","model":"h","condition":"used","city":"lagos","price":200000},"posted":"2027-03-01T09:00:00.185Z"},{"ad":{"id":"h-2","seller":"s2","model":"h","condition":"used","city":"lagos","price":200000},"posted":"2027-03-01T09:00:00.181Z"},{"ad":{"id":"h-1","seller":"s1","model":"h","condition":"used","city":"lagos","price":200000},"posted":"2027-03-01T09:00:00.177Z"}]}
