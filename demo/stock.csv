number,quantity
BP-4410,12
BP-4520,7
BD-280/V,4
BD-300/V,6
BS-0815,3
BP-7702,9
CA-2200,2
CA-2300,5
BR-2210,3
HB-5100,5
WB-6150,8
WB-6140,2
BT 12.40,17
WP-3010,1
WP-3020,4
GK-3021,0
OF-118,40
OF-240,25
BP-8810,6
