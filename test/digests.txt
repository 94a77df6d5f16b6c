traces 754500 frames, 2490 of 34992 rules kept: 4832800899047643973, pulsing: -6358436839599165678; 307 of 22548 within budget shortlisted: 1825616956660674016
clips 750000 frames, 2488 of 34992 rules kept: 4867732792105645807, pulsing: 7341175842192867; 86 of 7731 within budget shortlisted: -135285153025752166
tiny 60 frames, 4 of 4 rules kept: 7395672635092936709, pulsing: 5000050000165000180; 2 of 2 within budget shortlisted: -6127910330932362227
scattered 75000 frames, 640 of 35000 rules kept: -656106145589943644, pulsing: 5901932224772977619; 321 of 21468 within budget shortlisted: -4607059047617185602
cpu_bound 75000 frames, 4240 of 34992 rules kept: -8888336628454649327, pulsing: -4839298558832054031; 601 of 19379 within budget shortlisted: -4774722629975022089
fast_display 75000 frames, 2139 of 34992 rules kept: 6744303844365704391, pulsing: -170875933994942503; 354 of 23190 within budget shortlisted: -7362231231383706035
