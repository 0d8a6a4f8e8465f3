{"transcripts":[[1,{"details":{"title":"Counting","speaker":"Kuia","dialect":"","contact":"Hine","how_to_reach":"","is_sample":false},"words":["Pōua: ","tahi ","rua ","toru\n","whā ","rima: ","ono\n","Te ","Rina: ","whitu ","waru"],"marks":[{"span":{"start":0,"end":11},"kind":{"agreement":{"uses":["classroom"],"by":"Hine","note":""}},"recorded":"2027-01-08"}]}]],"handouts":[{"number":1,"heading":{"title":"Toru","teacher":"Matua Hēmi","audience":""},"use":"classroom","issued":"2027-01-08","quotes":[{"extract":{"transcript":1,"span":{"start":3,"end":4}},"words":["toru\n"],"title":"Counting","speaker":"Kuia","is_sample":false,"acknowledgments":[],"glossary":[]}]}],"retractions":[],"next_id":2,"next_number":2}
