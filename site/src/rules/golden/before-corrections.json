{"transcripts":[[1,{"details":{"title":"Counting","speaker":"Kuia","dialect":"","contact":"Hine","how_to_reach":"","is_sample":false},"words":["kore ","tahi ","rua ","toru ","whā ","rima ","ono ","whitu ","waru ","iwa"],"marks":[{"span":{"start":0,"end":10},"kind":{"agreement":{"uses":["classroom","online"],"by":"Hine","note":""}},"recorded":"2027-01-08"}]}]],"handouts":[{"number":1,"heading":{"title":"","teacher":"","audience":""},"use":"classroom","issued":"2027-01-08","quotes":[{"extract":{"transcript":1,"span":{"start":3,"end":5}},"words":["toru ","whā "],"title":"Counting","speaker":"Kuia","is_sample":false,"acknowledgments":[],"glossary":[]}]}],"retractions":[{"transcript":2,"checksum":627944972,"spelling":627944972,"position":1,"span":{"start":0,"end":1},"hold":"withdrawal","visible":{"start":0,"end":1}},{"transcript":2,"checksum":627944972,"spelling":627944972,"position":2,"span":{"start":3,"end":5},"hold":"keeper","visible":{"start":3,"end":5}}],"next_id":3,"next_number":2}
