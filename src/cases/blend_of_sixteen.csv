F1,2.22,33,26,42,27,37
F2,2.69,18,23,20,25,18
F3,2.84,19,25,29,24,21
F4,1.96,26,19,17,17,19
F5,1.86,24,18,17,25,23
F6,2.98,27,23,21,25,23
F7,2.16,20,29,19,22,25
F8,2.27,28,41,25,30,37
F9,1.78,33,45,26,36,41
F10,2.2,24,26,31,19,20
F11,2.09,31,21,32,31,36
F12,2.54,24,28,18,25,20
F13,1.69,24,25,32,27,36
F14,2.67,22,23,27,26,27
F15,2.11,41,35,29,26,24
F16,1.78,21,24,26,21,17
