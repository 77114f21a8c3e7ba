<b:catalog xmlns:b="urn:example:books">
 <b:shelf floor="1" name="Sale">
  <b:book><b:isbn>102</b:isbn><b:title>Emma</b:title><b:price>5</b:price></b:book>
  <b:book><b:isbn>104</b:isbn><b:title>Ulysses</b:title><b:price>3</b:price></b:book>
  <b:book><b:isbn>105</b:isbn><b:title>Nana</b:title><b:price>4</b:price></b:book>
 </b:shelf>
 <b:shelf floor="1" name="Fiction">
  <b:book><b:isbn>101</b:isbn><b:title>Dune</b:title><b:price>9</b:price></b:book>
 </b:shelf>
</b:catalog>
