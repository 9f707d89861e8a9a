number,description,status
BP-4410,"Front brake pads, 280 mm",
BP-4520,"Front brake pads, 300 mm",
BD-280/V,"Front brake disc, 280 mm",
BD-300/V,"Front brake disc, 300 mm",
BS-0815,Rear brake shoes,
BP-7702,Rear brake pads,
CA-1180,Front caliper,discontinued
CA-1185,"Front caliper, revised seal",discontinued
CA-2200,"Front caliper, 280 mm",
CA-2300,"Front caliper, 300 mm",
BR-2210,Caliper carrier,
HB-5000,Front hub with bearing,discontinued
HB-5100,Front hub flange,
WB-6100,Wheel bearing,discontinued
WB-6150,Wheel bearing with ABS ring,
WB-6140,"Wheel bearing, plain",
BT 12.40,Flange bolt M12 x 40,
WP-3010,Water pump,discontinued
WP-3020,"Water pump, metal impeller",
GK-3021,Water pump gasket,
OF-118,"Oil filter, petrol",
OF-240,"Oil filter, diesel",
CL-9001,Clutch cable,discontinued
BP-8810,Front brake pads,
