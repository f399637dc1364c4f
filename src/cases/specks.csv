clean,2,18,19,19,19,19,20,20,20,20,20,20,21,21,21,21,22,18,19,19,19,19,20,20,20,20,20,20,21,21,21,21,22,18,19,19,19,19,20,20,20,20,20,20,21,21,21,21,22,18,19,19,19,19,20,20,20,20,20,20,21,21,21,21,22,18,19,19,19,19,20,20,20,20,20,20,21,21,21,21,22,18,19,19,19,19,20,20,20,20,20,20,21,21,21,21,22,18,19,19,19,19,20,20,20,20,20,20,21,21,21,21,22,18,19,19,19,19,20,20,20,20,20,20,21,21,21,21,22,18,19,19,19,19,20,20,20,20,20,20,21,21,21,21,22,18,19,19,19,19,20,20,20,20,20,20,21,21,21,21,22,18,19,19,19,19,20,20,20,20,20,20,21,21,21,21,22,18,19,19,19,19,20,20,20,20,20,20,21,21,21,21,22,18,19,19,19,19,20,20,20,20,20,20,21,21,21,21,22,18,19,19,19,19,20,20,20,20,20,20,21,21,21,21,22,18,19,19,19,19,20,20,20,20,20,20,21,21,21,21,22,18,19,19,19,19,20,20,20,20,20,20,21,21,21,21,22,52,56,56,56,56,60,60,60,60,60,60,64,64,64,64,68,52,56,56,56,56,60,60,60,60,60,60,64,64,64,64,68,52,56,56,56,56,60,60,60,60,60,60,64,64,64,64,68,52,56,56,56,56,60,60,60,60,60,60,64,64,64,64,68
specks,2,18,19,19,19,19,20,20,20,20,20,20,21,21,21,21,22,18,19,19,19,19,20,20,20,20,20,20,21,21,21,21,22,18,19,19,19,19,20,20,20,20,20,20,21,21,21,21,22,18,19,19,19,19,20,20,20,20,20,20,21,21,21,21,22,18,19,19,19,19,20,20,20,20,20,20,21,21,21,21,22,18,19,19,19,19,20,20,20,20,20,20,21,21,21,21,22,18,19,19,19,19,20,20,20,20,20,20,21,21,21,21,22,18,19,19,19,19,20,20,20,20,20,20,21,21,21,21,22,18,19,19,19,19,20,20,20,20,20,20,21,21,21,21,22,18,19,19,19,19,20,20,20,20,20,20,21,21,21,21,22,18,19,19,19,19,20,20,20,20,20,20,21,21,21,21,22,18,19,19,19,19,20,20,20,20,20,20,21,21,21,21,22,18,19,19,19,19,20,20,20,20,20,20,21,21,21,21,22,18,19,19,19,19,20,20,20,20,20,20,21,21,21,21,22,18,19,19,19,19,20,20,20,20,20,20,21,21,21,21,22,18,19,19,19,19,20,20,20,20,20,20,21,21,21,21,22,52,56,56,56,56,60,60,60,60,60,60,64,64,64,64,68,52,56,56,56,56,60,60,60,60,60,60,64,64,64,64,68,52,56,56,56,56,60,60,60,60,60,60,64,64,64,64,68,52,56,56,56,56,60,60,60,60,60,60,64,64,64,64,68,6,6,6,6,6,6,6,6
