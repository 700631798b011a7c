*CHARACTER LIST
#1. body <length>/ mm long/
#2. body <color>/
    1. yellow/
    2. orange/
    3. brown/
    4. black/
#3. wings <development>/
    1. absent/
    2. short <hidden by the elytra <wing cases>>/
    3. fully developed/
#4. wings <color>/
    1. clear/
    2. smoky/
    3. dark/
#5. wings <markings>/
    1. plain/
    2. spotted and/or barred/
#6. antennae <shape>/
    1. threadlike/
    2. clubbed/
#7. antennae <number of segments>/ segments long/
#8. <habitat>/
