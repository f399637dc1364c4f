Surtla,2,11.5,12.7,13.2,13.6,13.9,14.2,14.4,14.6,14.8,14.9,15.1,15.2,15.3,15.4,15.6,15.7,15.8,15.9,15.9,16.0,16.1,16.2,16.3,16.4,16.4,16.5,16.6,16.6,16.7,16.8,16.8,16.9,17.0,17.0,17.1,17.1,17.2,17.2,17.3,17.3,17.4,17.4,17.5,17.6,17.6,17.6,17.7,17.7,17.8,17.8,17.9,17.9,18.0,18.0,18.1,18.1,18.2,18.2,18.2,18.3,18.3,18.4,18.4,18.4,18.5,18.5,18.6,18.6,18.6,18.7,18.7,18.8,18.8,18.8,18.9,18.9,19.0,19.0,19.0,19.1,19.1,19.1,19.2,19.2,19.3,19.3,19.3,19.4,19.4,19.4,19.5,19.5,19.6,19.6,19.6,19.7,19.7,19.7,19.8,19.8,19.8,19.9,19.9,19.9,20.0,20.0,20.1,20.1,20.1,20.2,20.2,20.2,20.3,20.3,20.3,20.4,20.4,20.4,20.5,20.5,20.6,20.6,20.6,20.7,20.7,20.7,20.8,20.8,20.9,20.9,20.9,21.0,21.0,21.0,21.1,21.1,21.2,21.2,21.2,21.3,21.3,21.4,21.4,21.4,21.5,21.5,21.6,21.6,21.6,21.7,21.7,21.8,21.8,21.8,21.9,21.9,22.0,22.0,22.1,22.1,22.2,22.2,22.3,22.3,22.4,22.4,22.4,22.5,22.6,22.6,22.7,22.7,22.8,22.8,22.9,22.9,23.0,23.0,23.1,23.2,23.2,23.3,23.4,23.4,23.5,23.6,23.6,23.7,23.8,23.9,24.0,24.1,24.1,24.2,24.3,24.4,24.6,24.7,24.8,24.9,25.1,25.2,25.4,25.6,25.8,26.1,26.4,26.8,27.3,28.5,40.8,42.1,42.8,43.3,43.7,44.0,44.3,44.5,44.8,45.0,45.2,45.4,45.6,45.7,45.9,46.1,46.2,46.4,46.5,46.6,46.8,46.9,47.0,47.2,47.3,47.4,47.6,47.7,47.8,47.9,48.1,48.2,48.3,48.4,48.6,48.7,48.8,49.0,49.1,49.2,49.4,49.5,49.6,49.8,49.9,50.1,50.3,50.4,50.6,50.8,51.0,51.2,51.5,51.7,52.0,52.3,52.7,53.2,53.9,55.2,278.7,283.6,286.2,288.1,289.6,291.0,292.2,293.3,294.3,295.2,296.1,297.0,297.9,298.7,299.6,300.4,301.3,302.1,303.0,303.9,304.8,305.7,306.7,307.8,309.0,310.4,311.9,313.8,316.4,321.3
