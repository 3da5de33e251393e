component,idle_mw,active_mw,linger_mw,linger_ms
radio,0.4,180,60,5000
screen,0.9,55,,
gps,0.01,32,8,2000
cpu,0.6,45,6,100
heart sensor,0.02,4.5,,
