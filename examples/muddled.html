<!DOCTYPE NETSCAPE-Bookmark-file-1>
<DL><p>
<DT><A HREF="https://code.example/closures" TAGS="programming,js">Closures</A>
<DT><A HREF="https://code.example/promises" TAGS="programming,js">Promises</A>
<DT><A HREF="https://code.example/modules" TAGS="programming,javascript">Modules</A>
<DT><A HREF="https://code.example/events" TAGS="programming,javascript">The event loop</A>
<DT><A HREF="https://code.example/asyncio" TAGS="programming,python">Inside asyncio</A>
<DT><A HREF="https://code.example/typing" TAGS="programming,python">Type hints</A>
<DT><A HREF="https://code.example/venv" TAGS="python">Virtual environments</A>
<DT><A HREF="https://code.example/wheels" TAGS="python">Wheels</A>
<DT><A HREF="https://music.example/kazoo" TAGS="music,funny">Bach on a kazoo</A>
<DT><A HREF="https://music.example/lyrics" TAGS="music,funny">Misheard lyrics</A>
<DT><A HREF="https://music.example/scales" TAGS="music">Scales</A>
</DL><p>
