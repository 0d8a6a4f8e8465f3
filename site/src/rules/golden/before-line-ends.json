{"transcripts":[[1,{"details":{"title":"Counting","speaker":"Kuia","dialect":"","contact":"Hine","how_to_reach":"","is_sample":false},"words":["Kuia: ","Kei ","te ","pai. ","Moko: ","Kei ","te ","aha ","koe?"],"marks":[{"span":{"start":0,"end":9},"kind":{"agreement":{"uses":["classroom"],"by":"Hine","note":""}},"recorded":"2027-01-08"}]}]],"handouts":[{"number":1,"heading":{"title":"He pātai","teacher":"Matua Hēmi","audience":""},"use":"classroom","issued":"2027-01-08","quotes":[{"extract":{"transcript":1,"span":{"start":5,"end":9}},"words":["Kei ","te ","aha ","koe?"],"title":"Counting","speaker":"Kuia","is_sample":false,"acknowledgments":[],"glossary":[],"label":{"position":0,"word":"Kuia: "}}]}],"retractions":[],"next_id":2,"next_number":2}
