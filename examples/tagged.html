<!DOCTYPE NETSCAPE-Bookmark-file-1>
<META HTTP-EQUIV="Content-Type" CONTENT="text/html; charset=UTF-8">
<TITLE>Bookmarks</TITLE>
<H1>Bookmarks</H1>
<DL><p>
<DT><A HREF="https://code.example/django" ADD_DATE="1420070400" TAGS="programming,python,django">Django tutorial</A>
<DT><A HREF="https://code.example/asyncio" ADD_DATE="1520000000" TAGS="programming,python,toread">Inside asyncio</A>
<DT><A HREF="https://code.example/typing" ADD_DATE="1600000000" TAGS="programming,Python">Type hints</A>
<DT><A HREF="https://code.example/ownership" ADD_DATE="1550000000" TAGS="programming,rust">Ownership</A>
<DT><A HREF="https://code.example/naming" ADD_DATE="1300000000" TAGS="programming">Naming things</A>
<DT><A HREF="https://food.example/sourdough" ADD_DATE="1586000000" TAGS="cooking,bread">Sourdough</A>
<DD>Use less water than it says.
<DT><A HREF="https://food.example/rye" ADD_DATE="1590000000" TAGS="cooking,bread">Rye loaf</A>
<DT><A HREF="https://food.example/focaccia" ADD_DATE="1610000000" TAGS="cooking">Focaccia</A>
<DT><A HREF="https://Food.example/focaccia" ADD_DATE="1450000000" TAGS="bread">Focaccia</A>
<DT><A HREF="https://food.example/dal" ADD_DATE="1500000000" TAGS="cooking,toread">Dal</A>
<DT><A HREF="https://trips.example/lisbon" ADD_DATE="1650000000" TAGS="travel">Lisbon</A>
</DL><p>
