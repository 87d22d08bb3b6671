# By way of Careiro to Manaus. A stay is in minutes, and a speed is in km/h.
upstream 15
downstream 22

call 20 Careiro da Várzea
call 0 Manaus
