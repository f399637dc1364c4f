both-in,2,5,5.2,6.1,6.6,6.9,7.1,7.4,7.5,7.7,7.9,8.0,8.2,8.3,8.4,8.5,8.6,8.7,8.8,8.9,9.0,9.1,9.2,9.3,9.4,9.5,9.6,9.7,9.7,9.8,9.9,10.0,10.1,10.2,10.3,10.3,10.4,10.5,10.6,10.7,10.8,10.9,11.0,11.1,11.2,11.3,11.4,11.5,11.6,11.7,11.8,12.0,12.1,12.3,12.5,12.6,12.9,13.1,13.4,13.9,14.8,66.8,69.2,70.4,71.3,72.0,72.6,73.2,73.7,74.1,74.5,74.9,75.3,75.7,76.0,76.4,76.7,77.0,77.4,77.7,78.0,78.3,78.6,79.0,79.3,79.6,80.0,80.3,80.7,81.1,81.5,81.9,82.3,82.8,83.4,84.0,84.7,85.6,86.8,89.2,90
low-out,2,4.999,5.2,6.1,6.6,6.9,7.1,7.4,7.5,7.7,7.9,8.0,8.2,8.3,8.4,8.5,8.6,8.7,8.8,8.9,9.0,9.1,9.2,9.3,9.4,9.5,9.6,9.7,9.7,9.8,9.9,10.0,10.1,10.2,10.3,10.3,10.4,10.5,10.6,10.7,10.8,10.9,11.0,11.1,11.2,11.3,11.4,11.5,11.6,11.7,11.8,12.0,12.1,12.3,12.5,12.6,12.9,13.1,13.4,13.9,14.8,66.8,69.2,70.4,71.3,72.0,72.6,73.2,73.7,74.1,74.5,74.9,75.3,75.7,76.0,76.4,76.7,77.0,77.4,77.7,78.0,78.3,78.6,79.0,79.3,79.6,80.0,80.3,80.7,81.1,81.5,81.9,82.3,82.8,83.4,84.0,84.7,85.6,86.8,89.2,90
high-out,2,5,5.2,6.1,6.6,6.9,7.1,7.4,7.5,7.7,7.9,8.0,8.2,8.3,8.4,8.5,8.6,8.7,8.8,8.9,9.0,9.1,9.2,9.3,9.4,9.5,9.6,9.7,9.7,9.8,9.9,10.0,10.1,10.2,10.3,10.3,10.4,10.5,10.6,10.7,10.8,10.9,11.0,11.1,11.2,11.3,11.4,11.5,11.6,11.7,11.8,12.0,12.1,12.3,12.5,12.6,12.9,13.1,13.4,13.9,14.8,66.8,69.2,70.4,71.3,72.0,72.6,73.2,73.7,74.1,74.5,74.9,75.3,75.7,76.0,76.4,76.7,77.0,77.4,77.7,78.0,78.3,78.6,79.0,79.3,79.6,80.0,80.3,80.7,81.1,81.5,81.9,82.3,82.8,83.4,84.0,84.7,85.6,86.8,89.2,90.001
all-dust,2,2,2,2,2,2,2,2,2,2,2,2,2,2,2,2,2,2,2,2,2,2,2,2,2,2,2,2,2,2,2,2,2,2,2,2,2,2,2,2,2,2,2,2,2,2,2,2,2,2,2,2,2,2,2,2,2,2,2,2,2,2,2,2,2,2,2,2,2,2,2,2,2,2,2,2,2,2,2,2,2,2,2,2,2,2,2,2,2,2,2,2,2,2,2,2,2,2,2,2,2
all-kemp,2,120,120,120,120,120,120,120,120,120,120,120,120,120,120,120,120,120,120,120,120,120,120,120,120,120,120,120,120,120,120,120,120,120,120,120,120,120,120,120,120,120,120,120,120,120,120,120,120,120,120,120,120,120,120,120,120,120,120,120,120,120,120,120,120,120,120,120,120,120,120,120,120,120,120,120,120,120,120,120,120,120,120,120,120,120,120,120,120,120,120,120,120,120,120,120,120,120,120,120,120
