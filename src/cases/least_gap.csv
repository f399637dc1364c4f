apart-12.0,2,15.3,15.7,15.9,16.0,16.1,16.2,16.3,16.4,16.5,16.5,16.6,16.6,16.7,16.7,16.7,16.8,16.8,16.8,16.9,16.9,16.9,17.0,17.0,17.0,17.1,17.1,17.1,17.1,17.2,17.2,17.2,17.2,17.3,17.3,17.3,17.3,17.4,17.4,17.4,17.4,17.4,17.5,17.5,17.5,17.5,17.5,17.6,17.6,17.6,17.6,17.6,17.7,17.7,17.7,17.7,17.7,17.8,17.8,17.8,17.8,17.8,17.8,17.9,17.9,17.9,17.9,17.9,18.0,18.0,18.0,18.0,18.0,18.0,18.1,18.1,18.1,18.1,18.1,18.2,18.2,18.2,18.2,18.2,18.2,18.3,18.3,18.3,18.3,18.3,18.4,18.4,18.4,18.4,18.4,18.5,18.5,18.5,18.5,18.5,18.6,18.6,18.6,18.6,18.6,18.7,18.7,18.7,18.7,18.8,18.8,18.8,18.8,18.9,18.9,18.9,18.9,19.0,19.0,19.0,19.1,19.1,19.1,19.2,19.2,19.2,19.3,19.3,19.3,19.4,19.4,19.5,19.5,19.6,19.7,19.8,19.9,20.0,20.1,20.3,20.7,27.6,28.0,28.3,28.4,28.6,28.7,28.8,28.8,28.9,29.0,29.1,29.1,29.2,29.2,29.3,29.4,29.4,29.5,29.5,29.5,29.6,29.6,29.7,29.7,29.8,29.8,29.9,29.9,29.9,30.0,30.0,30.1,30.1,30.1,30.2,30.2,30.3,30.3,30.4,30.4,30.5,30.5,30.5,30.6,30.6,30.7,30.8,30.8,30.9,30.9,31.0,31.1,31.2,31.2,31.3,31.4,31.6,31.7,32.0,32.4
apart-11.9,2,15.3,15.7,15.9,16.0,16.1,16.2,16.3,16.4,16.5,16.5,16.6,16.6,16.7,16.7,16.7,16.8,16.8,16.8,16.9,16.9,16.9,17.0,17.0,17.0,17.1,17.1,17.1,17.1,17.2,17.2,17.2,17.2,17.3,17.3,17.3,17.3,17.4,17.4,17.4,17.4,17.4,17.5,17.5,17.5,17.5,17.5,17.6,17.6,17.6,17.6,17.6,17.7,17.7,17.7,17.7,17.7,17.8,17.8,17.8,17.8,17.8,17.8,17.9,17.9,17.9,17.9,17.9,18.0,18.0,18.0,18.0,18.0,18.0,18.1,18.1,18.1,18.1,18.1,18.2,18.2,18.2,18.2,18.2,18.2,18.3,18.3,18.3,18.3,18.3,18.4,18.4,18.4,18.4,18.4,18.5,18.5,18.5,18.5,18.5,18.6,18.6,18.6,18.6,18.6,18.7,18.7,18.7,18.7,18.8,18.8,18.8,18.8,18.9,18.9,18.9,18.9,19.0,19.0,19.0,19.1,19.1,19.1,19.2,19.2,19.2,19.3,19.3,19.3,19.4,19.4,19.5,19.5,19.6,19.7,19.8,19.9,20.0,20.1,20.3,20.7,27.5,27.9,28.2,28.3,28.5,28.6,28.7,28.7,28.8,28.9,29.0,29.0,29.1,29.1,29.2,29.3,29.3,29.4,29.4,29.4,29.5,29.5,29.6,29.6,29.7,29.7,29.8,29.8,29.8,29.9,29.9,30.0,30.0,30.0,30.1,30.1,30.2,30.2,30.3,30.3,30.4,30.4,30.4,30.5,30.5,30.6,30.7,30.7,30.8,30.8,30.9,31.0,31.1,31.1,31.2,31.3,31.5,31.6,31.9,32.3
