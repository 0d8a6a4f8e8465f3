{"transcripts":[[1,{"details":{"title":"Counting","speaker":"Kuia","dialect":"","contact":"Hine","how_to_reach":"","is_sample":false},"words":["kore ","tahi ","rua ","toru ","whā ","rima ","ono ","whitu ","waru ","iwa"],"marks":[{"span":{"start":0,"end":10},"kind":{"agreement":{"uses":["classroom","online"],"by":"Hine","note":""}},"recorded":"2027-01-08"},{"span":{"start":2,"end":6},"kind":{"whole":{"reason":"A story","keeper":"Mere"}},"recorded":"2027-01-08"},{"span":{"start":0,"end":3},"kind":{"acknowledgment":"With thanks"},"recorded":"2027-01-08"},{"span":{"start":4,"end":5},"kind":{"phrase":"four"},"recorded":"2027-01-08"},{"span":{"start":5,"end":6},"kind":{"withdrawal":{"uses":["classroom"],"by":"Rangi","note":""}},"recorded":"2027-01-08"}]}],[2,{"details":{"title":"Colors","speaker":"Koro","dialect":"","contact":"Wiremu","how_to_reach":"","is_sample":false},"words":["mā ","whero ","kākāriki ","pango ","kōwhai"],"marks":[{"span":{"start":0,"end":5},"kind":{"agreement":{"uses":["classroom","online"],"by":"Hine","note":""}},"recorded":"2027-01-08","lifted":{"date":"2027-01-08","reason":"A mistake"}}]}]],"handouts":[{"number":1,"heading":{"title":"","teacher":"","audience":""},"use":"classroom","issued":"2027-01-08","quotes":[{"extract":{"transcript":1,"span":{"start":2,"end":6}},"words":["rua ","toru ","whā ","rima "],"title":"Counting","speaker":"Kuia","is_sample":false,"acknowledgments":["With thanks"],"glossary":[{"phrase":"whā ","meaning":"four"}]}]},{"number":2,"heading":{"title":"","teacher":"","audience":""},"use":"classroom","issued":"2027-01-08","quotes":[{"extract":{"transcript":2,"span":{"start":0,"end":2}},"words":["mā ","whero "],"title":"Colors","speaker":"Koro","is_sample":false,"acknowledgments":[],"glossary":[]}],"recalled":"2027-01-08"}],"next_id":3,"next_number":3}
