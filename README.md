# Boxes, Padlocks and Cousins

A team game of mailing presents in nested padlocked boxes, past a nosy cousin. It's a TCP server that
players reach with any line-by-line client.

    stet build
    tmp/main --listen 127.0.0.1:9000
