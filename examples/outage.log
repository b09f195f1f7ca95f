12:00:01 ERROR checkout failed
java.sql.SQLException: timeout on order 17
	at com.acme.Orders.query(Orders.java:40)
	at com.acme.Shop.checkout(Shop.java:12)
12:00:02 INFO retrying
java.lang.RuntimeException: retry failed
	at com.acme.Shop.checkout(Shop.java:14)
Caused by: java.sql.SQLException: timeout on order 18
	at com.acme.Orders.query(Orders.java:40)
	at jdk.proxy2/jdk.proxy2.$Proxy9.query(Unknown Source)
	at com.acme.Shop.checkout(Shop.java:12)
java.lang.StackOverflowError
	at com.acme.Bundle.price(Bundle.java:8)
	at com.acme.Item.price(Item.java:21)
	at com.acme.Bundle.price(Bundle.java:8)
	at com.acme.Item.price(Item.java:21)
	at com.acme.Bundle.price(Bundle.java:8)
	at com.acme.Item.price(Item.java:21)
	at com.acme.Bundle.price(Bundle.java:8)
	at com.acme.Item.price(Item.java:21)
12:00:04 INFO recovered
