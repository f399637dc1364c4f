Grána,2.1,14.1,14.8,15.2,15.4,15.6,15.8,15.9,16.0,16.1,16.2,16.3,16.4,16.5,16.5,16.6,16.7,16.7,16.8,16.9,16.9,17.0,17.0,17.1,17.1,17.1,17.2,17.2,17.3,17.3,17.3,17.4,17.4,17.5,17.5,17.5,17.6,17.6,17.6,17.7,17.7,17.7,17.7,17.8,17.8,17.8,17.9,17.9,17.9,17.9,18.0,18.0,18.0,18.0,18.1,18.1,18.1,18.1,18.2,18.2,18.2,18.2,18.3,18.3,18.3,18.3,18.4,18.4,18.4,18.4,18.4,18.5,18.5,18.5,18.5,18.5,18.6,18.6,18.6,18.6,18.6,18.7,18.7,18.7,18.7,18.7,18.8,18.8,18.8,18.8,18.8,18.9,18.9,18.9,18.9,18.9,18.9,19.0,19.0,19.0,19.0,19.0,19.0,19.1,19.1,19.1,19.1,19.1,19.2,19.2,19.2,19.2,19.2,19.2,19.3,19.3,19.3,19.3,19.3,19.3,19.4,19.4,19.4,19.4,19.4,19.4,19.5,19.5,19.5,19.5,19.5,19.5,19.5,19.6,19.6,19.6,19.6,19.6,19.6,19.7,19.7,19.7,19.7,19.7,19.7,19.8,19.8,19.8,19.8,19.8,19.8,19.9,19.9,19.9,19.9,19.9,19.9,19.9,20.0,20.0,20.0,20.0,20.0,20.0,20.1,20.1,20.1,20.1,20.1,20.1,20.1,20.2,20.2,20.2,20.2,20.2,20.2,20.3,20.3,20.3,20.3,20.3,20.3,20.4,20.4,20.4,20.4,20.4,20.4,20.5,20.5,20.5,20.5,20.5,20.5,20.5,20.6,20.6,20.6,20.6,20.6,20.6,20.7,20.7,20.7,20.7,20.7,20.7,20.8,20.8,20.8,20.8,20.8,20.8,20.9,20.9,20.9,20.9,20.9,21.0,21.0,21.0,21.0,21.0,21.0,21.1,21.1,21.1,21.1,21.1,21.1,21.2,21.2,21.2,21.2,21.2,21.3,21.3,21.3,21.3,21.3,21.4,21.4,21.4,21.4,21.4,21.5,21.5,21.5,21.5,21.5,21.6,21.6,21.6,21.6,21.6,21.7,21.7,21.7,21.7,21.8,21.8,21.8,21.8,21.9,21.9,21.9,21.9,22.0,22.0,22.0,22.0,22.1,22.1,22.1,22.1,22.2,22.2,22.2,22.3,22.3,22.3,22.3,22.4,22.4,22.4,22.5,22.5,22.5,22.6,22.6,22.7,22.7,22.7,22.8,22.8,22.9,22.9,22.9,23.0,23.0,23.1,23.1,23.2,23.3,23.3,23.4,23.5,23.5,23.6,23.7,23.8,23.9,24.0,24.1,24.2,24.4,24.6,24.8,25.2,25.9,39.7,41.8,42.9,43.7,44.3,44.9,45.3,45.7,46.1,46.4,46.7,47.0,47.3,47.6,47.8,48.1,48.3,48.5,48.7,48.9,49.2,49.4,49.6,49.8,49.9,50.1,50.3,50.5,50.7,50.9,51.0,51.2,51.4,51.6,51.7,51.9,52.1,52.3,52.4,52.6,52.8,53.0,53.1,53.3,53.5,53.7,53.9,54.1,54.2,54.4,54.6,54.8,55.1,55.3,55.5,55.7,55.9,56.2,56.4,56.7,57.0,57.3,57.6,57.9,58.3,58.7,59.1,59.7,60.3,61.1,62.2,64.3,139.3,152.3,160.2,166.9,173.1,179.8,187.7,200.7
