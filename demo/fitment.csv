number,vehicle,built from,built to,conditions
BP-4410,Norda Vela,,2014-03-16,
BP-4520,Norda Vela,2014-03-17,,
BD-280/V,Norda Vela,,2014-03-16,
BD-300/V,Norda Vela,2014-03-17,,
BD-300/V,Norda T-40 Van,,,
BS-0815,Norda Vela,,,Rear brakes = drum
BP-7702,Norda Vela,,,Rear brakes = disc
BP-7702,Norda T-40 Van,,,
CA-1180,Norda Vela,,,
CA-1185,Norda Vela,,,
CA-2200,Norda Vela,,2014-03-16,
CA-2300,Norda Vela,2014-03-17,,
CA-2300,Norda T-40 Van,,,
BR-2210,Norda Vela | Norda T-40 Van,,,
HB-5000,Norda Vela,,,
HB-5100,Norda Vela,,,
WB-6100,Norda Vela,,,
WB-6150,Norda Vela,,,ABS = yes
WB-6140,Norda Vela,,,ABS = no
BT 12.40,*,,,
WP-3010,Norda Vela,,2015-12-31,Engine != 2.0 diesel
WP-3020,Norda Vela,,,Engine != 2.0 diesel
GK-3021,Norda Vela,,,
OF-118,Norda Vela | Astor Kite,,,Engine = 1.2 petrol | 1.6 petrol
OF-240,Norda Vela | Norda T-40 Van,,,Engine = 2.0 diesel
CL-9001,Astor Kite,,2009-06-30,Gearbox = manual; Steering = left-hand
BP-8810,Astor Kite,,,
