Mjöll,1.8,13.3,14.4,14.9,15.3,15.6,15.9,16.1,16.3,16.4,16.6,16.7,16.8,17.0,17.1,17.2,17.3,17.4,17.5,17.5,17.6,17.7,17.8,17.9,17.9,18.0,18.1,18.1,18.2,18.2,18.3,18.4,18.4,18.5,18.5,18.6,18.6,18.7,18.7,18.8,18.8,18.9,18.9,19.0,19.0,19.1,19.1,19.2,19.2,19.2,19.3,19.3,19.4,19.4,19.5,19.5,19.5,19.6,19.6,19.6,19.7,19.7,19.8,19.8,19.8,19.9,19.9,19.9,20.0,20.0,20.0,20.1,20.1,20.1,20.2,20.2,20.2,20.3,20.3,20.3,20.4,20.4,20.4,20.5,20.5,20.5,20.6,20.6,20.6,20.7,20.7,20.7,20.8,20.8,20.8,20.8,20.9,20.9,20.9,21.0,21.0,21.0,21.1,21.1,21.1,21.1,21.2,21.2,21.2,21.3,21.3,21.3,21.3,21.4,21.4,21.4,21.5,21.5,21.5,21.5,21.6,21.6,21.6,21.7,21.7,21.7,21.7,21.8,21.8,21.8,21.8,21.9,21.9,21.9,22.0,22.0,22.0,22.0,22.1,22.1,22.1,22.2,22.2,22.2,22.2,22.3,22.3,22.3,22.3,22.4,22.4,22.4,22.5,22.5,22.5,22.5,22.6,22.6,22.6,22.7,22.7,22.7,22.7,22.8,22.8,22.8,22.9,22.9,22.9,22.9,23.0,23.0,23.0,23.1,23.1,23.1,23.2,23.2,23.2,23.2,23.3,23.3,23.3,23.4,23.4,23.4,23.5,23.5,23.5,23.6,23.6,23.6,23.7,23.7,23.7,23.8,23.8,23.8,23.9,23.9,23.9,24.0,24.0,24.0,24.1,24.1,24.1,24.2,24.2,24.2,24.3,24.3,24.4,24.4,24.4,24.5,24.5,24.5,24.6,24.6,24.7,24.7,24.8,24.8,24.8,24.9,24.9,25.0,25.0,25.1,25.1,25.2,25.2,25.3,25.3,25.4,25.4,25.5,25.5,25.6,25.6,25.7,25.8,25.8,25.9,25.9,26.0,26.1,26.1,26.2,26.3,26.4,26.5,26.5,26.6,26.7,26.8,26.9,27.0,27.2,27.3,27.4,27.6,27.7,27.9,28.1,28.4,28.7,29.1,29.6,30.7,1.1,1.3,1.4,1.5,1.6,1.6,1.7,1.7,1.8,1.8,1.8,1.9,1.9,1.9,2.0,2.0,2.1,2.1,2.1,2.2,2.2,2.2,2.3,2.3,2.4,2.4,2.5,2.6,2.7,2.9
Móra,2.4,14.6,15.3,15.7,16.0,16.2,16.4,16.6,16.7,16.8,16.9,17.0,17.1,17.2,17.3,17.4,17.5,17.5,17.6,17.7,17.7,17.8,17.9,17.9,18.0,18.0,18.1,18.1,18.2,18.2,18.3,18.3,18.4,18.4,18.5,18.5,18.6,18.6,18.7,18.7,18.7,18.8,18.8,18.9,18.9,18.9,19.0,19.0,19.0,19.1,19.1,19.2,19.2,19.2,19.3,19.3,19.3,19.4,19.4,19.4,19.5,19.5,19.5,19.6,19.6,19.6,19.7,19.7,19.7,19.8,19.8,19.8,19.9,19.9,19.9,20.0,20.0,20.1,20.1,20.1,20.2,20.2,20.2,20.3,20.3,20.3,20.4,20.4,20.4,20.5,20.5,20.5,20.6,20.6,20.6,20.7,20.7,20.7,20.8,20.8,20.8,20.9,20.9,21.0,21.0,21.0,21.1,21.1,21.1,21.2,21.2,21.3,21.3,21.3,21.4,21.4,21.5,21.5,21.6,21.6,21.7,21.7,21.8,21.8,21.9,21.9,22.0,22.0,22.1,22.1,22.2,22.3,22.3,22.4,22.5,22.5,22.6,22.7,22.8,22.9,23.0,23.1,23.2,23.3,23.4,23.6,23.8,24.0,24.3,24.7,25.4,40.4,42.6,43.8,44.6,45.3,45.9,46.4,46.8,47.2,47.6,48.0,48.3,48.6,48.9,49.2,49.5,49.8,50.1,50.3,50.6,50.9,51.1,51.4,51.6,51.9,52.1,52.4,52.6,52.9,53.1,53.4,53.7,53.9,54.2,54.5,54.8,55.1,55.4,55.7,56.0,56.4,56.8,57.2,57.6,58.1,58.7,59.4,60.2,61.4,63.6,1.2,1.4,1.5,1.6,1.7,1.8,1.8,1.9,1.9,2.0,2.0,2.1,2.1,2.2,2.2,2.3,2.4,2.5,2.6,2.8
