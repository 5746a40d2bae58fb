stage,first_day,last_day,dry_days
emergence,0,15,10
flowering,55,75,7
grain filling,76,100,12
