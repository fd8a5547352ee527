link,block
exchange,198.18.0.0/16
exchange,2001:db8::/32
video,198.18.64.0/18
video,2001:db8:f00::/40
cloud,203.0.113.0/25
upstream,198.18.200.0/24
