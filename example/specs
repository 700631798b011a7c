*SHOW Some invented beetles: specifications.
*NUMBER OF CHARACTERS 8
*CHARACTER TYPES 1,RN 2,OM 4,OM 7,IN 8,TE
*NUMBERS OF STATES 2,4 3,3 4,3
*IMPLICIT VALUES 6,1
*DEPENDENT CHARACTERS 3,1:4-5
