traces 754500 frames, 2490 of 34992 rules kept: 4832800899047643973
clips 750000 frames, 2488 of 34992 rules kept: 4867732792105645807
tiny 60 frames, 4 of 4 rules kept: 7395672635092936709
scattered 75000 frames, 640 of 35000 rules kept: -656106145589943644
cpu_bound 75000 frames, 4240 of 34992 rules kept: -8888336628454649327
fast_display 75000 frames, 2139 of 34992 rules kept: 6744303844365704391
