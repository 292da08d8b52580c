{"type":"event","window":"10:05","id":"b81d06f4937a42c5ae5f1b2c3d4e6f70"}
