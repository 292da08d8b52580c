{"type":"event","window":"10:05","id":"e5093b7ac1f8462d9b3a8c7d6e5f4012"}
{"type":"watermark","at":1290,"window":"10:05"}
