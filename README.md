# Who Rode How Far

A TCP server that repairs bus door counts and estimates stop-to-stop travel.

    stet build
    tmp/main --listen 127.0.0.1:7000 --data data
