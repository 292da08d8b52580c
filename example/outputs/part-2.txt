resumed after failover
order paid, key=7c4e1a90d2b64f35b8a07e6d5c4b3a29
WATERMARK 10:05
order paid, key=04d7f2c86e1b49a3857c9d0e1f2a3b4c
