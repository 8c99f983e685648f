// These tests run the real main with --strip-tracking, on a simulated machine.
import server/scenarios { read_file, run_command }
import ./runs { saved_entries, with_export }

const command = "in -o out -r lost --strip-tracking"

const news = """
  <DT><A HREF="https://x.example/1?utm_source=rss&amp;utm_medium=feed" TAGS="news">From https://x.example/9?utm_source=rss</A>
  <DD>See https://x.example/8?gclid=1
  <DT><A HREF="https://x.example/2?utm_source=rss&amp;id=7#top" TAGS="news">T2</A>
  <DT><A HREF="https://x.example/3?b=2&amp;fbclid=AbC&amp;a=1&amp;gclid=9" TAGS="news">T3</A>
  <DT><A HREF="https://x.example/4?id=7" TAGS="news">T4</A>
  <DT><A HREF="javascript:open(base+q)?utm_a=1" TAGS="news">T5</A>
  """

test "the bookmark file has the cleaned addresses, and the same titles and notes" with scenarios {
  with_export("<DL><p>\n{news}\n</DL><p>\n", () => {
    expect run_command(command).exit_code == 0
    expect saved_entries() == """
      <DT><A HREF="https://x.example/1" TAGS="news">From https://x.example/9?utm_source=rss</A>
      <DD>See https://x.example/8?gclid=1
      <DT><A HREF="https://x.example/2?id=7#top" TAGS="news">T2</A>
      <DT><A HREF="https://x.example/3?b=2&amp;a=1" TAGS="news">T3</A>
      <DT><A HREF="https://x.example/4?id=7" TAGS="news">T4</A>
      <DT><A HREF="javascript:open(base+q)?utm_a=1" TAGS="news">T5</A>
      """
  })
}

test "without the option, the tracking stays" with scenarios {
  with_export("<DL><p>\n{news}\n</DL><p>\n", () => {
    expect run_command("in -o out -r lost").exit_code == 0
    expect saved_entries() == news
  })
}

test "the report has the cleaned addresses of a Pinboard export" with scenarios {
  export = """
    [
      \{"href": "https://x.example/1?utm_campaign=spring&page=2", "description": "T1",
        "time": "2020-09-13T12:26:41Z", "tags": "cooking bread"},
      \{"href": "https://x.example/2?fbclid=z", "description": "T2",
        "time": "2020-09-13T12:26:42Z", "tags": "cooking soup"},
      \{"href": "https://x.example/3", "description": "T3",
        "time": "2020-09-13T12:26:43Z", "tags": "cooking"}
    ]
    """
  with_export(export, () => {
    expect run_command("--strip-tracking in -o out -r lost").exit_code == 0
    expect read_file("lost") == """
      tag,folder,address,title
      bread,cooking,https://x.example/1?page=2,T1
      soup,cooking,https://x.example/2,T2

      """
  })
}

test "addresses that differ only in their tracking become one link" with scenarios {
  export = """
    <DL><p>
    <DT><A HREF="https://X.example?utm_source=rss" ADD_DATE="300" TAGS="news">First</A>
    <DT><A HREF="https://x.example/" ADD_DATE="200" TAGS="news">Second</A>
    <DT><A HREF="https://x.example/?gclid=1" ADD_DATE="100" TAGS="news,later">Third</A>
    </DL><p>
    """
  with_export(export, () => {
    expect run_command(command).stderr
      .starts_with("Unsorted (1)\nFiled 1 link, after merging 2 repeats.\n")
    expect saved_entries()
      == `<DT><A HREF="https://X.example" ADD_DATE="100" TAGS="news,later">First</A>`
    expect read_file("lost") == """
      tag,folder,address,title
      later,Unsorted,https://X.example,First
      news,Unsorted,https://X.example,First

      """
  })
}

test "a space that's left at the end is saved, but doesn't make another link" with scenarios {
  export = """
    <DL><p>
    <DT><A HREF="https://x.example/?q=a &amp;utm_id=1">First</A>
    <DT><A HREF="https://x.example/?q=a">Second</A>
    <DT><A HREF="https://x.example/?q=a%20">Third</A>
    </DL><p>
    """
  with_export(export, () => {
    expect run_command(command).exit_code == 0
    expect saved_entries() == """
      <DT><A HREF="https://x.example/?q=a ">First</A>
      <DT><A HREF="https://x.example/?q=a%20">Third</A>
      """
  })
}
