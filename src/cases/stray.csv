stray,2,18,19,19,19,19,20,20,20,20,20,20,21,21,21,21,22,18,19,19,19,19,20,20,20,20,20,20,21,21,21,21,22,18,19,19,19,19,20,20,20,20,20,20,21,21,21,21,22,18,19,19,19,19,20,20,20,20,20,20,21,21,21,21,22,18,19,19,19,19,20,20,20,20,20,20,21,21,21,21,22,18,19,19,19,19,20,20,20,20,20,20,21,21,21,21,22,18,19,19,19,19,20,20,20,20,20,20,21,21,21,21,22,18,19,19,19,19,20,20,20,20,20,20,21,21,21,21,22,18,19,19,19,19,20,20,20,20,20,20,21,21,21,21,22,18,19,19,19,19,20,20,20,20,20,20,21,21,21,21,22,18,19,19,19,19,20,20,20,20,20,20,21,21,21,21,22,18,19,19,19,19,20,20,20,20,20,20,21,21,21,21,22,18,19,19,19,19,20,20,20,20,20,20,21,21,21,21,22,18,19,19,19,19,20,20,20,20,20,20,21,21,21,21,22,18,19,19,19,19,20,20,20,20,20,20,21,21,21,21,22,18,19,19,19,19,20,20,20,20,20,20,21,21,21,21,22,34,35,35,35,35,36,36,36,36,36,36,37,37,37,37,38,34,35,35,35,35,36,36,36,36,36,36,37,37,37,37,38,34,35,35,35,35,36,36,36,36,36,36,37,37,37,37,38,34,35,35,35,35,36,36,36,36,36,36,37,37,37,37,38,80
