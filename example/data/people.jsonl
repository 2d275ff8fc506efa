{"id":1,"name":"Ada Lovelace","mail":"ada@example.org","fax":"555 0101"}
{"id":2,"name":"Émilie du Châtelet","mail":"emilie@example.org","language":"fr"}
{"id":3,"name":"Hypatia"}
