{"type":"watermark","at":905,"window":"10:00"}
{"type":"event","window":"10:00","id":"3f2a9c1e5b7d4086a1c3e5f708192a3b"}
{"type":"watermark","at":1205,"window":"10:05"}
