just-2,2,15.7,16.7,17.2,17.6,17.9,18.2,18.4,18.7,18.9,19.0,19.2,19.4,19.6,19.7,19.9,20.1,20.3,20.4,20.6,20.8,21.0,21.1,21.3,21.6,21.8,22.1,22.4,22.8,23.3,24.3,40.3,42.2,43.2,43.9,44.4,44.8,45.2,45.5,45.7,46.0,46.2,46.4,46.6,46.8,47.0,47.1,47.3,47.4,47.6,47.7,47.8,47.9,48.0,48.2,48.3,48.4,48.5,48.6,48.7,48.8,48.8,48.9,49.0,49.1,49.2,49.3,49.3,49.4,49.5,49.5,49.6,49.7,49.8,49.8,49.9,49.9,50.0,50.1,50.1,50.2,50.2,50.3,50.4,50.4,50.5,50.5,50.6,50.6,50.7,50.7,50.8,50.8,50.9,50.9,51.0,51.0,51.1,51.1,51.2,51.2,51.3,51.3,51.4,51.4,51.4,51.5,51.5,51.6,51.6,51.6,51.7,51.7,51.8,51.8,51.8,51.9,51.9,52.0,52.0,52.0,52.1,52.1,52.1,52.2,52.2,52.3,52.3,52.3,52.4,52.4,52.4,52.5,52.5,52.5,52.6,52.6,52.6,52.7,52.7,52.7,52.8,52.8,52.8,52.9,52.9,52.9,53.0,53.0,53.0,53.0,53.1,53.1,53.1,53.2,53.2,53.2,53.3,53.3,53.3,53.3,53.4,53.4,53.4,53.5,53.5,53.5,53.5,53.6,53.6,53.6,53.6,53.7,53.7,53.7,53.8,53.8,53.8,53.8,53.9,53.9,53.9,53.9,54.0,54.0,54.0,54.0,54.1,54.1,54.1,54.1,54.2,54.2,54.2,54.2,54.3,54.3,54.3,54.3,54.4,54.4,54.4,54.4,54.5,54.5,54.5,54.5,54.6,54.6,54.6,54.6,54.6,54.7,54.7,54.7,54.7,54.8,54.8,54.8,54.8,54.9,54.9,54.9,54.9,54.9,55.0,55.0,55.0,55.0,55.0,55.1,55.1,55.1,55.1,55.2,55.2,55.2,55.2,55.2,55.3,55.3,55.3,55.3,55.3,55.4,55.4,55.4,55.4,55.5,55.5,55.5,55.5,55.5,55.6,55.6,55.6,55.6,55.6,55.7,55.7,55.7,55.7,55.7,55.8,55.8,55.8,55.8,55.8,55.9,55.9,55.9,55.9,55.9,56.0,56.0,56.0,56.0,56.0,56.0,56.1,56.1,56.1,56.1,56.1,56.2,56.2,56.2,56.2,56.2,56.3,56.3,56.3,56.3,56.3,56.4,56.4,56.4,56.4,56.4,56.4,56.5,56.5,56.5,56.5,56.5,56.6,56.6,56.6,56.6,56.6,56.6,56.7,56.7,56.7,56.7,56.7,56.8,56.8,56.8,56.8,56.8,56.8,56.9,56.9,56.9,56.9,56.9,57.0,57.0,57.0,57.0,57.0,57.0,57.1,57.1,57.1,57.1,57.1,57.1,57.2,57.2,57.2,57.2,57.2,57.2,57.3,57.3,57.3,57.3,57.3,57.4,57.4,57.4,57.4,57.4,57.4,57.5,57.5,57.5,57.5,57.5,57.5,57.6,57.6,57.6,57.6,57.6,57.6,57.7,57.7,57.7,57.7,57.7,57.7,57.8,57.8,57.8,57.8,57.8,57.8,57.9,57.9,57.9,57.9,57.9,57.9,58.0,58.0,58.0,58.0,58.0,58.0,58.1,58.1,58.1,58.1,58.1,58.1,58.1,58.2,58.2,58.2,58.2,58.2,58.2,58.3,58.3,58.3,58.3,58.3,58.3,58.4,58.4,58.4,58.4,58.4,58.4,58.5,58.5,58.5,58.5,58.5,58.5,58.6,58.6,58.6,58.6,58.6,58.6,58.6,58.7,58.7,58.7,58.7,58.7,58.7,58.8,58.8,58.8,58.8,58.8,58.8,58.9,58.9,58.9,58.9,58.9,58.9,58.9,59.0,59.0,59.0,59.0,59.0,59.0,59.1,59.1,59.1,59.1,59.1,59.1,59.2,59.2,59.2,59.2,59.2,59.2,59.2,59.3,59.3,59.3,59.3,59.3,59.3,59.4,59.4,59.4,59.4,59.4,59.4,59.4,59.5,59.5,59.5,59.5,59.5,59.5,59.6,59.6,59.6,59.6,59.6,59.6,59.7,59.7,59.7,59.7,59.7,59.7,59.7,59.8,59.8,59.8,59.8,59.8,59.8,59.9,59.9,59.9,59.9,59.9,59.9,59.9,60.0,60.0,60.0,60.0,60.0,60.0,60.1,60.1,60.1,60.1,60.1,60.1,60.1,60.2,60.2,60.2,60.2,60.2,60.2,60.3,60.3,60.3,60.3,60.3,60.3,60.3,60.4,60.4,60.4,60.4,60.4,60.4,60.5,60.5,60.5,60.5,60.5,60.5,60.6,60.6,60.6,60.6,60.6,60.6,60.6,60.7,60.7,60.7,60.7,60.7,60.7,60.8,60.8,60.8,60.8,60.8,60.8,60.8,60.9,60.9,60.9,60.9,60.9,60.9,61.0,61.0,61.0,61.0,61.0,61.0,61.1,61.1,61.1,61.1,61.1,61.1,61.1,61.2,61.2,61.2,61.2,61.2,61.2,61.3,61.3,61.3,61.3,61.3,61.3,61.4,61.4,61.4,61.4,61.4,61.4,61.4,61.5,61.5,61.5,61.5,61.5,61.5,61.6,61.6,61.6,61.6,61.6,61.6,61.7,61.7,61.7,61.7,61.7,61.7,61.8,61.8,61.8,61.8,61.8,61.8,61.9,61.9,61.9,61.9,61.9,61.9,61.9,62.0,62.0,62.0,62.0,62.0,62.0,62.1,62.1,62.1,62.1,62.1,62.1,62.2,62.2,62.2,62.2,62.2,62.2,62.3,62.3,62.3,62.3,62.3,62.3,62.4,62.4,62.4,62.4,62.4,62.4,62.5,62.5,62.5,62.5,62.5,62.5,62.6,62.6,62.6,62.6,62.6,62.6,62.7,62.7,62.7,62.7,62.7,62.8,62.8,62.8,62.8,62.8,62.8,62.9,62.9,62.9,62.9,62.9,62.9,63.0,63.0,63.0,63.0,63.0,63.0,63.1,63.1,63.1,63.1,63.1,63.2,63.2,63.2,63.2,63.2,63.2,63.3,63.3,63.3,63.3,63.3,63.4,63.4,63.4,63.4,63.4,63.4,63.5,63.5,63.5,63.5,63.5,63.6,63.6,63.6,63.6,63.6,63.6,63.7,63.7,63.7,63.7,63.7,63.8,63.8,63.8,63.8,63.8,63.9,63.9,63.9,63.9,63.9,64.0,64.0,64.0,64.0,64.0,64.0,64.1,64.1,64.1,64.1,64.1,64.2,64.2,64.2,64.2,64.2,64.3,64.3,64.3,64.3,64.3,64.4,64.4,64.4,64.4,64.4,64.5,64.5,64.5,64.5,64.5,64.6,64.6,64.6,64.6,64.7,64.7,64.7,64.7,64.7,64.8,64.8,64.8,64.8,64.8,64.9,64.9,64.9,64.9,65.0,65.0,65.0,65.0,65.0,65.1,65.1,65.1,65.1,65.1,65.2,65.2,65.2,65.2,65.3,65.3,65.3,65.3,65.4,65.4,65.4,65.4,65.4,65.5,65.5,65.5,65.5,65.6,65.6,65.6,65.6,65.7,65.7,65.7,65.7,65.8,65.8,65.8,65.8,65.9,65.9,65.9,65.9,66.0,66.0,66.0,66.0,66.1,66.1,66.1,66.1,66.2,66.2,66.2,66.2,66.3,66.3,66.3,66.4,66.4,66.4,66.4,66.5,66.5,66.5,66.5,66.6,66.6,66.6,66.7,66.7,66.7,66.7,66.8,66.8,66.8,66.9,66.9,66.9,67.0,67.0,67.0,67.0,67.1,67.1,67.1,67.2,67.2,67.2,67.3,67.3,67.3,67.4,67.4,67.4,67.5,67.5,67.5,67.6,67.6,67.6,67.7,67.7,67.7,67.8,67.8,67.9,67.9,67.9,68.0,68.0,68.0,68.1,68.1,68.2,68.2,68.2,68.3,68.3,68.4,68.4,68.4,68.5,68.5,68.6,68.6,68.6,68.7,68.7,68.8,68.8,68.9,68.9,69.0,69.0,69.1,69.1,69.2,69.2,69.3,69.3,69.4,69.4,69.5,69.5,69.6,69.6,69.7,69.8,69.8,69.9,69.9,70.0,70.1,70.1,70.2,70.2,70.3,70.4,70.5,70.5,70.6,70.7,70.7,70.8,70.9,71.0,71.1,71.2,71.2,71.3,71.4,71.5,71.6,71.7,71.8,72.0,72.1,72.2,72.3,72.4,72.6,72.7,72.9,73.0,73.2,73.4,73.6,73.8,74.0,74.3,74.5,74.8,75.2,75.6,76.1,76.8,77.8,79.7,120,120,120,120,120,120,120,120,120,120,120,120,120,120,120,120,120,120,120,120,120,120,120,120,120,120,120,120,120,120,120,120,120,120,120,120,120,120,120,120,120,120,120,120,120,120,120,120,120,120,120,120,120,120,120,120,120,120,120,120,120,120,120,120,120,120,120,120,120,120,120,120,120,120,120,120,120,120,120,120,120,120,120,120,120,120,120,120,120,120,120,120,120,120,120,120,120,120,120,120,120,120,120,120,120,120,120,120,120,120,120,120,120,120,120,120,120,120,120,120,120,120,120,120,120,120,120,120,120,120,120,120,120,120,120,120,120,120,120,120,120,120,120,120,120,120,120,120,120,120,120,120,120,120,120,120,120,120,120,120,120,120,120,120,120,120,120,120,120,120,120,120,120,120,120,120,120,120,120,120,120,120,120,120,120,120,120,120,120,120,120,120,120,120,120,120,120,120,120,120,120,120,120,120,120,120,120,120,120,120,120,120,120,120,120,120,120,120,120,120,120,120,120,120,120,120,120,120,120,120,120,120,120,120,120,120,120,120,120,120,120,120,120,120,120,120,120,120,120,120,120,120,120,120,120,120,120,120,120,120,120,120,120,120,120,120,120,120,120,120,120,120,120,120,120,120,120,120,120,120,120,120,120,120,120,120,120,120,120,120,120,120,120,120,120,120,120,120,120,120,120,120,120,120,120,120,120,120,120,120,120,120,120,120,120,120,120,120,120,120,120,120,120,120,120,120,120,120,120,120,120,120,120,120,120,120,120,120,120,120,120,120,120,120,120,120,120,120,120,120,120,120,120,120,120,120,120,120,120,120,120,120,120,120,120,120,120,120,120,120,120,120,120,120,120,120,120,120,120,120,120,120,120,120,120,120,120,120,120,120,120,120,120,120,120,120,120,120,120,120,120,120,120,120,120,120,120,120,120,120,120,120,120,120,120,120,120,120,120,120,120,120,120,120,120,120,120,120,120,120,120,120,120,120,120,120,120,120,120,120,120,120,120,120,120,120,120,120,120,120,120,120,120,120,120,120,120,120,120,120,120,120,120,120,120,120,120,120,120,120,120,120,120,120,120,120,120,120,120,120,120,120,120,120,120,120,120,120,120,120,120,120,120,120,120,120,120,120,120,120
under-2,2,15.7,16.7,17.2,17.6,17.9,18.2,18.4,18.7,18.9,19.0,19.2,19.4,19.6,19.7,19.9,20.1,20.3,20.4,20.6,20.8,21.0,21.1,21.3,21.6,21.8,22.1,22.4,22.8,23.3,24.3,40.3,42.2,43.2,43.9,44.4,44.8,45.2,45.5,45.7,46.0,46.2,46.4,46.6,46.8,47.0,47.1,47.3,47.4,47.6,47.7,47.8,47.9,48.0,48.2,48.3,48.4,48.5,48.6,48.7,48.8,48.8,48.9,49.0,49.1,49.2,49.3,49.3,49.4,49.5,49.5,49.6,49.7,49.8,49.8,49.9,49.9,50.0,50.1,50.1,50.2,50.2,50.3,50.4,50.4,50.5,50.5,50.6,50.6,50.7,50.7,50.8,50.8,50.9,50.9,51.0,51.0,51.1,51.1,51.2,51.2,51.3,51.3,51.4,51.4,51.4,51.5,51.5,51.6,51.6,51.6,51.7,51.7,51.8,51.8,51.8,51.9,51.9,52.0,52.0,52.0,52.1,52.1,52.1,52.2,52.2,52.3,52.3,52.3,52.4,52.4,52.4,52.5,52.5,52.5,52.6,52.6,52.6,52.7,52.7,52.7,52.8,52.8,52.8,52.9,52.9,52.9,53.0,53.0,53.0,53.0,53.1,53.1,53.1,53.2,53.2,53.2,53.3,53.3,53.3,53.3,53.4,53.4,53.4,53.5,53.5,53.5,53.5,53.6,53.6,53.6,53.6,53.7,53.7,53.7,53.8,53.8,53.8,53.8,53.9,53.9,53.9,53.9,54.0,54.0,54.0,54.0,54.1,54.1,54.1,54.1,54.2,54.2,54.2,54.2,54.3,54.3,54.3,54.3,54.4,54.4,54.4,54.4,54.5,54.5,54.5,54.5,54.6,54.6,54.6,54.6,54.6,54.7,54.7,54.7,54.7,54.8,54.8,54.8,54.8,54.9,54.9,54.9,54.9,54.9,55.0,55.0,55.0,55.0,55.0,55.1,55.1,55.1,55.1,55.2,55.2,55.2,55.2,55.2,55.3,55.3,55.3,55.3,55.3,55.4,55.4,55.4,55.4,55.5,55.5,55.5,55.5,55.5,55.6,55.6,55.6,55.6,55.6,55.7,55.7,55.7,55.7,55.7,55.8,55.8,55.8,55.8,55.8,55.9,55.9,55.9,55.9,55.9,56.0,56.0,56.0,56.0,56.0,56.0,56.1,56.1,56.1,56.1,56.1,56.2,56.2,56.2,56.2,56.2,56.3,56.3,56.3,56.3,56.3,56.4,56.4,56.4,56.4,56.4,56.4,56.5,56.5,56.5,56.5,56.5,56.6,56.6,56.6,56.6,56.6,56.6,56.7,56.7,56.7,56.7,56.7,56.8,56.8,56.8,56.8,56.8,56.8,56.9,56.9,56.9,56.9,56.9,57.0,57.0,57.0,57.0,57.0,57.0,57.1,57.1,57.1,57.1,57.1,57.1,57.2,57.2,57.2,57.2,57.2,57.2,57.3,57.3,57.3,57.3,57.3,57.4,57.4,57.4,57.4,57.4,57.4,57.5,57.5,57.5,57.5,57.5,57.5,57.6,57.6,57.6,57.6,57.6,57.6,57.7,57.7,57.7,57.7,57.7,57.7,57.8,57.8,57.8,57.8,57.8,57.8,57.9,57.9,57.9,57.9,57.9,57.9,58.0,58.0,58.0,58.0,58.0,58.0,58.1,58.1,58.1,58.1,58.1,58.1,58.1,58.2,58.2,58.2,58.2,58.2,58.2,58.3,58.3,58.3,58.3,58.3,58.3,58.4,58.4,58.4,58.4,58.4,58.4,58.5,58.5,58.5,58.5,58.5,58.5,58.6,58.6,58.6,58.6,58.6,58.6,58.6,58.7,58.7,58.7,58.7,58.7,58.7,58.8,58.8,58.8,58.8,58.8,58.8,58.9,58.9,58.9,58.9,58.9,58.9,58.9,59.0,59.0,59.0,59.0,59.0,59.0,59.1,59.1,59.1,59.1,59.1,59.1,59.2,59.2,59.2,59.2,59.2,59.2,59.2,59.3,59.3,59.3,59.3,59.3,59.3,59.4,59.4,59.4,59.4,59.4,59.4,59.4,59.5,59.5,59.5,59.5,59.5,59.5,59.6,59.6,59.6,59.6,59.6,59.6,59.7,59.7,59.7,59.7,59.7,59.7,59.7,59.8,59.8,59.8,59.8,59.8,59.8,59.9,59.9,59.9,59.9,59.9,59.9,59.9,60.0,60.0,60.0,60.0,60.0,60.0,60.1,60.1,60.1,60.1,60.1,60.1,60.1,60.2,60.2,60.2,60.2,60.2,60.2,60.3,60.3,60.3,60.3,60.3,60.3,60.3,60.4,60.4,60.4,60.4,60.4,60.4,60.5,60.5,60.5,60.5,60.5,60.5,60.6,60.6,60.6,60.6,60.6,60.6,60.6,60.7,60.7,60.7,60.7,60.7,60.7,60.8,60.8,60.8,60.8,60.8,60.8,60.8,60.9,60.9,60.9,60.9,60.9,60.9,61.0,61.0,61.0,61.0,61.0,61.0,61.1,61.1,61.1,61.1,61.1,61.1,61.1,61.2,61.2,61.2,61.2,61.2,61.2,61.3,61.3,61.3,61.3,61.3,61.3,61.4,61.4,61.4,61.4,61.4,61.4,61.4,61.5,61.5,61.5,61.5,61.5,61.5,61.6,61.6,61.6,61.6,61.6,61.6,61.7,61.7,61.7,61.7,61.7,61.7,61.8,61.8,61.8,61.8,61.8,61.8,61.9,61.9,61.9,61.9,61.9,61.9,61.9,62.0,62.0,62.0,62.0,62.0,62.0,62.1,62.1,62.1,62.1,62.1,62.1,62.2,62.2,62.2,62.2,62.2,62.2,62.3,62.3,62.3,62.3,62.3,62.3,62.4,62.4,62.4,62.4,62.4,62.4,62.5,62.5,62.5,62.5,62.5,62.5,62.6,62.6,62.6,62.6,62.6,62.6,62.7,62.7,62.7,62.7,62.7,62.8,62.8,62.8,62.8,62.8,62.8,62.9,62.9,62.9,62.9,62.9,62.9,63.0,63.0,63.0,63.0,63.0,63.0,63.1,63.1,63.1,63.1,63.1,63.2,63.2,63.2,63.2,63.2,63.2,63.3,63.3,63.3,63.3,63.3,63.4,63.4,63.4,63.4,63.4,63.4,63.5,63.5,63.5,63.5,63.5,63.6,63.6,63.6,63.6,63.6,63.6,63.7,63.7,63.7,63.7,63.7,63.8,63.8,63.8,63.8,63.8,63.9,63.9,63.9,63.9,63.9,64.0,64.0,64.0,64.0,64.0,64.0,64.1,64.1,64.1,64.1,64.1,64.2,64.2,64.2,64.2,64.2,64.3,64.3,64.3,64.3,64.3,64.4,64.4,64.4,64.4,64.4,64.5,64.5,64.5,64.5,64.5,64.6,64.6,64.6,64.6,64.7,64.7,64.7,64.7,64.7,64.8,64.8,64.8,64.8,64.8,64.9,64.9,64.9,64.9,65.0,65.0,65.0,65.0,65.0,65.1,65.1,65.1,65.1,65.1,65.2,65.2,65.2,65.2,65.3,65.3,65.3,65.3,65.4,65.4,65.4,65.4,65.4,65.5,65.5,65.5,65.5,65.6,65.6,65.6,65.6,65.7,65.7,65.7,65.7,65.8,65.8,65.8,65.8,65.9,65.9,65.9,65.9,66.0,66.0,66.0,66.0,66.1,66.1,66.1,66.1,66.2,66.2,66.2,66.2,66.3,66.3,66.3,66.4,66.4,66.4,66.4,66.5,66.5,66.5,66.5,66.6,66.6,66.6,66.7,66.7,66.7,66.7,66.8,66.8,66.8,66.9,66.9,66.9,67.0,67.0,67.0,67.0,67.1,67.1,67.1,67.2,67.2,67.2,67.3,67.3,67.3,67.4,67.4,67.4,67.5,67.5,67.5,67.6,67.6,67.6,67.7,67.7,67.7,67.8,67.8,67.9,67.9,67.9,68.0,68.0,68.0,68.1,68.1,68.2,68.2,68.2,68.3,68.3,68.4,68.4,68.4,68.5,68.5,68.6,68.6,68.6,68.7,68.7,68.8,68.8,68.9,68.9,69.0,69.0,69.1,69.1,69.2,69.2,69.3,69.3,69.4,69.4,69.5,69.5,69.6,69.6,69.7,69.8,69.8,69.9,69.9,70.0,70.1,70.1,70.2,70.2,70.3,70.4,70.5,70.5,70.6,70.7,70.7,70.8,70.9,71.0,71.1,71.2,71.2,71.3,71.4,71.5,71.6,71.7,71.8,72.0,72.1,72.2,72.3,72.4,72.6,72.7,72.9,73.0,73.2,73.4,73.6,73.8,74.0,74.3,74.5,74.8,75.2,75.6,76.1,76.8,77.8,79.7,120,120,120,120,120,120,120,120,120,120,120,120,120,120,120,120,120,120,120,120,120,120,120,120,120,120,120,120,120,120,120,120,120,120,120,120,120,120,120,120,120,120,120,120,120,120,120,120,120,120,120,120,120,120,120,120,120,120,120,120,120,120,120,120,120,120,120,120,120,120,120,120,120,120,120,120,120,120,120,120,120,120,120,120,120,120,120,120,120,120,120,120,120,120,120,120,120,120,120,120,120,120,120,120,120,120,120,120,120,120,120,120,120,120,120,120,120,120,120,120,120,120,120,120,120,120,120,120,120,120,120,120,120,120,120,120,120,120,120,120,120,120,120,120,120,120,120,120,120,120,120,120,120,120,120,120,120,120,120,120,120,120,120,120,120,120,120,120,120,120,120,120,120,120,120,120,120,120,120,120,120,120,120,120,120,120,120,120,120,120,120,120,120,120,120,120,120,120,120,120,120,120,120,120,120,120,120,120,120,120,120,120,120,120,120,120,120,120,120,120,120,120,120,120,120,120,120,120,120,120,120,120,120,120,120,120,120,120,120,120,120,120,120,120,120,120,120,120,120,120,120,120,120,120,120,120,120,120,120,120,120,120,120,120,120,120,120,120,120,120,120,120,120,120,120,120,120,120,120,120,120,120,120,120,120,120,120,120,120,120,120,120,120,120,120,120,120,120,120,120,120,120,120,120,120,120,120,120,120,120,120,120,120,120,120,120,120,120,120,120,120,120,120,120,120,120,120,120,120,120,120,120,120,120,120,120,120,120,120,120,120,120,120,120,120,120,120,120,120,120,120,120,120,120,120,120,120,120,120,120,120,120,120,120,120,120,120,120,120,120,120,120,120,120,120,120,120,120,120,120,120,120,120,120,120,120,120,120,120,120,120,120,120,120,120,120,120,120,120,120,120,120,120,120,120,120,120,120,120,120,120,120,120,120,120,120,120,120,120,120,120,120,120,120,120,120,120,120,120,120,120,120,120,120,120,120,120,120,120,120,120,120,120,120,120,120,120,120,120,120,120,120,120,120,120,120,120,120,120,120,120,120,120,120,120,120,120,120,120,120,120,120,120,120,120,120,120,120,120,120,120,120,120,120,120,120,120,120,120,120,120,120,120,120,120,120,120,120,120,120,120,120,120,120,120,120,120,120,120,120
one-coat,2,13.3,14.4,14.9,15.3,15.6,15.9,16.1,16.3,16.4,16.6,16.7,16.8,17.0,17.1,17.2,17.3,17.4,17.5,17.5,17.6,17.7,17.8,17.9,17.9,18.0,18.1,18.1,18.2,18.2,18.3,18.4,18.4,18.5,18.5,18.6,18.6,18.7,18.7,18.8,18.8,18.9,18.9,19.0,19.0,19.1,19.1,19.2,19.2,19.2,19.3,19.3,19.4,19.4,19.5,19.5,19.5,19.6,19.6,19.6,19.7,19.7,19.8,19.8,19.8,19.9,19.9,19.9,20.0,20.0,20.0,20.1,20.1,20.1,20.2,20.2,20.2,20.3,20.3,20.3,20.4,20.4,20.4,20.5,20.5,20.5,20.6,20.6,20.6,20.7,20.7,20.7,20.8,20.8,20.8,20.8,20.9,20.9,20.9,21.0,21.0,21.0,21.1,21.1,21.1,21.1,21.2,21.2,21.2,21.3,21.3,21.3,21.3,21.4,21.4,21.4,21.5,21.5,21.5,21.5,21.6,21.6,21.6,21.7,21.7,21.7,21.7,21.8,21.8,21.8,21.8,21.9,21.9,21.9,22.0,22.0,22.0,22.0,22.1,22.1,22.1,22.2,22.2,22.2,22.2,22.3,22.3,22.3,22.3,22.4,22.4,22.4,22.5,22.5,22.5,22.5,22.6,22.6,22.6,22.7,22.7,22.7,22.7,22.8,22.8,22.8,22.9,22.9,22.9,22.9,23.0,23.0,23.0,23.1,23.1,23.1,23.2,23.2,23.2,23.2,23.3,23.3,23.3,23.4,23.4,23.4,23.5,23.5,23.5,23.6,23.6,23.6,23.7,23.7,23.7,23.8,23.8,23.8,23.9,23.9,23.9,24.0,24.0,24.0,24.1,24.1,24.1,24.2,24.2,24.2,24.3,24.3,24.4,24.4,24.4,24.5,24.5,24.5,24.6,24.6,24.7,24.7,24.8,24.8,24.8,24.9,24.9,25.0,25.0,25.1,25.1,25.2,25.2,25.3,25.3,25.4,25.4,25.5,25.5,25.6,25.6,25.7,25.8,25.8,25.9,25.9,26.0,26.1,26.1,26.2,26.3,26.4,26.5,26.5,26.6,26.7,26.8,26.9,27.0,27.2,27.3,27.4,27.6,27.7,27.9,28.1,28.4,28.7,29.1,29.6,30.7,118.1,125.3,129.3,132.1,134.5,136.5,138.2,139.9,141.4,142.8,144.2,145.5,146.8,148.1,149.4,150.6,151.9,153.2,154.5,155.8,157.2,158.6,160.1,161.8,163.5,165.5,167.9,170.7,174.7,181.9
