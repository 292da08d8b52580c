WATERMARK 10:00
{"id":"3f2a9c1e5b7d4086a1c3e5f708192a3b","trace":"4bf92f3577b34da6a3ce929d0e0e4736"}
{"id":"7c4e1a90d2b64f35b8a07e6d5c4b3a29","trace":"4bf92f3577b34da6a3ce929d0e0e4736"}
WATERMARK 10:05
{"id":"b81d06f4937a42c5ae5f1b2c3d4e6f70","trace":"0af7651916cd43dd8448eb211c80319c"}
{"id":"e5093b7ac1f8462d9b3a8c7d6e5f4012","trace":"0af7651916cd43dd8448eb211c80319c"}
batch sent, content-md5:9e107d9d372bb6826bd81d3542a419d6
