{
  "machines": [
    {"name": "left", "host": "127.0.0.1", "port": 7001},
    {"name": "right", "host": "127.0.0.1", "port": 7002}
  ]
}
