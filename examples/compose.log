web-1  | 12:00:01 java.io.IOException: disk 1
web-2  | 12:00:01 java.io.IOException: disk 2
db     | 12:00:02 checkpoint starting
web-2  | 12:00:02 	at com.acme.Store.save(Store.java:9)
web-1  | 12:00:02 	at com.acme.Store.save(Store.java:9)
