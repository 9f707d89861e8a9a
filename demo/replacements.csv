notice,old,new,quantity
N-101,CA-1180,CA-1185,1
N-140,CA-1185,CA-2200,1
N-141,CA-1185,CA-2300,1
N-141,CA-1185,BR-2210,1
N-141,CA-1185,BT 12.40,2
N-207,HB-5000,HB-5100,1
N-207,HB-5000,WB-6100,1
N-207,HB-5000,BT 12.40,4
N-230,WB-6100,WB-6150,1
N-230,WB-6100,BT 12.40,1
N-231,WB-6100,WB-6140,1
N-305,WP-3010,WP-3020,1
N-305,WP-3010,GK-3021,1
