<catalog xmlns="urn:example:books">
  <shelf name="Fiction" floor="1">
    <book><isbn>101</isbn><title>Dune</title><price>9</price></book>
    <book><isbn>102</isbn><title>Emma</title><price>8</price></book>
    <book><isbn>103</isbn><title>Kim</title><price>6</price></book>
  </shelf>
  <shelf name="Sale" floor="1">
    <book><isbn>104</isbn><title>Ulysses</title><price>3</price></book>
  </shelf>
</catalog>
