WATERMARK 10:00
order paid, key=3f2a9c1e5b7d4086a1c3e5f708192a3b
order paid, key=7c4e1a90d2b64f35b8a07e6d5c4b3a29
refund sent, key=b81d06f4937a42c5ae5f1b2c3d4e6f70
