{"type":"open","board":"daily","prizes":1}
{"type":"open","board":"Huế","prizes":2}
{"type":"submit","run":"r1","player":"Lan","score":24,"boards":["daily","Huế"],"replay":"888"}
{"type":"submit","run":"r2","player":"Đức","score":24,"boards":["daily","Huế"],"replay":"996"}
{"type":"submit","run":"r3","player":"Lan","score":99,"boards":["daily","Huế"],"replay":"999"}
{"type":"submit","run":"r4","player":"Minh","score":12,"boards":["daily","Huế"],"replay":"444"}
{"type":"close","board":"daily"}
{"type":"close","board":"Huế"}
