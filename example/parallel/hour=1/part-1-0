{"type":"watermark","at":906,"window":"10:00"}
{"type":"event","window":"10:00","id":"7c4e1a90d2b64f35b8a07e6d5c4b3a29"}
