3f2a9c1e5b7d4086a1c3e5f708192a3b 10:00
7c4e1a90d2b64f35b8a07e6d5c4b3a29 10:00
b81d06f4937a42c5ae5f1b2c3d4e6f70 10:05
e5093b7ac1f8462d9b3a8c7d6e5f4012 10:05
