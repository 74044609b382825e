import system { FakeStdout }

test "the demo prints four replies and a label" {
  var stdout = FakeStdout.new()
  with Console = edit stdout { main() }
  expect stdout.out.utf8_lossy() == """
    Refilled:
    > Shall we meet on Thursday? The
    > room on the second floor is
    > free after three.
    >
    > Bring the samples from 東京,
    > if they've come.

    Quoted again, and justified:
    > > Shall  we  meet on Thursday?
    > > The room on the second floor
    > > is free after three.
    > >
    > > Bring the samples from 東京,
    > > if they've come.

    A whole mail, quoted for a reply:
    > > > Shall we meet on
    > > > Thursday at three?
    > > Yes, if the room is
    > > free.
    > It is. Please bring:
    > - the samples from last
    >   week's order
    > - a laptop, and run this
    >   first:
    >
    >     make  all   install

    A reply that keeps short lines apart:
    > > Acme Ltd
    > > 12 High Street
    > > Leeds
    >
    > Best,
    > Priya

    A label that's 220 dots wide:
    Contains: wheat flour, water,
        whole milk (12\u{a0}%), sunflower oil,
        millet, yeast, sea salt, vitamin\u{a0}B1


    """
}
