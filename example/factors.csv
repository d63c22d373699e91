form,factor
whole,1
gutted,1.17
filleted,2.6
