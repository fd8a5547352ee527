name,monthly_price,capacity_mbps
exchange,1200,2000
video,900,3000
cloud,750,1000
