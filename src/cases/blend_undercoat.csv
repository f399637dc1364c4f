Grána,2,14.3,15.1,15.4,15.7,15.9,16.1,16.2,16.3,16.4,16.5,16.6,16.7,16.8,16.9,17.0,17.0,17.1,17.2,17.2,17.3,17.3,17.4,17.4,17.5,17.5,17.6,17.6,17.7,17.7,17.8,17.8,17.8,17.9,17.9,18.0,18.0,18.0,18.1,18.1,18.1,18.2,18.2,18.2,18.3,18.3,18.3,18.4,18.4,18.4,18.5,18.5,18.5,18.5,18.6,18.6,18.6,18.7,18.7,18.7,18.7,18.8,18.8,18.8,18.8,18.9,18.9,18.9,19.0,19.0,19.0,19.0,19.1,19.1,19.1,19.1,19.2,19.2,19.2,19.2,19.2,19.3,19.3,19.3,19.3,19.4,19.4,19.4,19.4,19.5,19.5,19.5,19.5,19.6,19.6,19.6,19.6,19.6,19.7,19.7,19.7,19.7,19.8,19.8,19.8,19.8,19.8,19.9,19.9,19.9,19.9,20.0,20.0,20.0,20.0,20.0,20.1,20.1,20.1,20.1,20.2,20.2,20.2,20.2,20.2,20.3,20.3,20.3,20.3,20.4,20.4,20.4,20.4,20.4,20.5,20.5,20.5,20.5,20.6,20.6,20.6,20.6,20.7,20.7,20.7,20.7,20.8,20.8,20.8,20.8,20.8,20.9,20.9,20.9,20.9,21.0,21.0,21.0,21.0,21.1,21.1,21.1,21.2,21.2,21.2,21.2,21.3,21.3,21.3,21.3,21.4,21.4,21.4,21.5,21.5,21.5,21.5,21.6,21.6,21.6,21.7,21.7,21.7,21.8,21.8,21.8,21.9,21.9,21.9,22.0,22.0,22.0,22.1,22.1,22.2,22.2,22.2,22.3,22.3,22.4,22.4,22.5,22.5,22.6,22.6,22.7,22.7,22.8,22.8,22.9,23.0,23.0,23.1,23.2,23.3,23.4,23.5,23.6,23.7,23.8,23.9,24.1,24.3,24.6,24.9,25.7,46.8,48.8,49.9,50.7,51.3,51.9,52.4,52.9,53.4,53.8,54.2,54.6,55.0,55.4,55.8,56.2,56.6,57.1,57.6,58.1,58.7,59.3,60.1,61.2,63.2
Golsa,3,16.6,17.4,17.8,18.1,18.3,18.5,18.6,18.8,18.9,19.0,19.1,19.2,19.3,19.4,19.5,19.6,19.6,19.7,19.8,19.8,19.9,20.0,20.0,20.1,20.1,20.2,20.2,20.3,20.3,20.4,20.4,20.5,20.5,20.6,20.6,20.7,20.7,20.8,20.8,20.8,20.9,20.9,21.0,21.0,21.1,21.1,21.1,21.2,21.2,21.2,21.3,21.3,21.4,21.4,21.4,21.5,21.5,21.5,21.6,21.6,21.7,21.7,21.7,21.8,21.8,21.8,21.9,21.9,21.9,22.0,22.0,22.1,22.1,22.1,22.2,22.2,22.2,22.3,22.3,22.3,22.4,22.4,22.5,22.5,22.5,22.6,22.6,22.6,22.7,22.7,22.8,22.8,22.8,22.9,22.9,22.9,23.0,23.0,23.1,23.1,23.2,23.2,23.2,23.3,23.3,23.4,23.4,23.5,23.5,23.6,23.6,23.7,23.7,23.8,23.8,23.9,23.9,24.0,24.0,24.1,24.2,24.2,24.3,24.4,24.4,24.5,24.6,24.7,24.8,24.9,25.0,25.1,25.2,25.4,25.5,25.7,25.9,26.2,26.6,27.4,48.4,50.2,51.1,51.7,52.2,52.7,53.1,53.4,53.7,54.0,54.3,54.5,54.8,55.0,55.2,55.4,55.6,55.8,56.0,56.2,56.4,56.5,56.7,56.9,57.1,57.2,57.4,57.6,57.7,57.9,58.1,58.3,58.4,58.6,58.8,58.9,59.1,59.3,59.5,59.6,59.8,60.0,60.2,60.4,60.6,60.8,61.0,61.2,61.5,61.7,62.0,62.3,62.6,62.9,63.3,63.8,64.3,64.9,65.8,67.6
Lamb,2,20,22
Botna,1.5,15.7,16.5,16.9,17.2,17.4,17.6,17.8,17.9,18.1,18.2,18.3,18.4,18.5,18.6,18.7,18.7,18.8,18.9,19.0,19.0,19.1,19.2,19.2,19.3,19.3,19.4,19.5,19.5,19.6,19.6,19.7,19.7,19.8,19.8,19.9,19.9,20.0,20.0,20.1,20.1,20.2,20.2,20.3,20.3,20.3,20.4,20.4,20.5,20.5,20.6,20.6,20.6,20.7,20.7,20.8,20.8,20.9,20.9,20.9,21.0,21.0,21.1,21.1,21.1,21.2,21.2,21.3,21.3,21.4,21.4,21.4,21.5,21.5,21.6,21.6,21.7,21.7,21.7,21.8,21.8,21.9,21.9,22.0,22.0,22.1,22.1,22.2,22.2,22.3,22.3,22.4,22.4,22.5,22.5,22.6,22.7,22.7,22.8,22.8,22.9,23.0,23.0,23.1,23.2,23.3,23.3,23.4,23.5,23.6,23.7,23.8,23.9,24.1,24.2,24.4,24.6,24.8,25.1,25.5,26.3,46.0,47.7,48.5,49.2,49.7,50.1,50.4,50.7,51.0,51.3,51.5,51.7,52.0,52.2,52.4,52.5,52.7,52.9,53.1,53.2,53.4,53.5,53.7,53.8,54.0,54.1,54.3,54.4,54.5,54.7,54.8,54.9,55.1,55.2,55.3,55.4,55.6,55.7,55.8,55.9,56.1,56.2,56.3,56.4,56.6,56.7,56.8,56.9,57.1,57.2,57.3,57.5,57.6,57.7,57.9,58.0,58.2,58.3,58.5,58.6,58.8,58.9,59.1,59.3,59.5,59.6,59.8,60.0,60.3,60.5,60.7,61.0,61.3,61.6,61.9,62.3,62.8,63.5,64.3,66.0
Flekka,4,22,24
