{"works":[{"stet_version":2,"id":1,"title":"A piece","kind":"article","elements":[{"id":1,"name":"Text","owner":0}],
"parties":[{"id":0,"name":"Owner","role":"partner","x":100,"y":0},{"id":1,"name":"Group","role":"partner","x":100,"y":200},{"id":2,"name":"Agency","role":"partner","x":0,"y":400},{"id":3,"name":"Tagblatt","role":"partner","x":0,"y":600}],
"contracts":[
{"number":1,"seller":0,"buyer":1,"elements":[1],"territories":["DE"],"languages":["de"],"formats":["print"],"first_day":"2027-01-01","last_day":"2027-12-31","is_exclusive":false,"can_pass_on":true},
{"number":2,"seller":1,"buyer":2,"elements":[1],"territories":["DE"],"languages":["de"],"formats":["print"],"first_day":"2027-01-01","last_day":"2027-12-31","is_exclusive":false,"can_pass_on":true,"ended_from":"2027-07-01"},
{"number":3,"seller":2,"buyer":3,"elements":[1],"territories":["DE"],"languages":["de"],"formats":["print"],"first_day":"2027-01-01","last_day":"2027-12-31","is_exclusive":false,"can_pass_on":true,"ended_from":"2027-07-01"}]}]}
