# Time Series Range Reader

A server that stores labeled integer measurements, and answers queries for them in time buckets.

    stet build
    tmp/main --listen 127.0.0.1:7070 --data data
