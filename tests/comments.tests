import ./helpers { fields_of, schema_of }

const sample = """
  // A license, which a blank line parts from the rest.

  // The shop.
  namespace shop;  // All of it.

  annotation old;  // Don't use this.

  /// An order.
  ///
  ///   Indented.
  @old  // Since May.
  // Below its annotation.
  record Order \{  // After its brace.
    // Its number.
    1 id: u64;  // Never reused.
    2 bare: list<u8> = [
      // Inside a value.
      1,  // Also inside.
    ];

    // About nothing.

    // About what's reserved.
    reserved 9;
    3 first: u8; 4 second: u8;  // The second's.
    5 link: text = "http://example"  // With no semicolon.
    // At the end.
  }  // end of Order

  enum Size \{ 0 small; 1 large; }  // On one line.
  variant Tender \{
    1 cash;  // Coins too.
  }
  """

test "a comment is attached to what's directly below it, or before it on its line" {
  schema = schema_of(sample.replace("\n", each("\n", "\r\n")))
  expect schema.files[0].comment == "The shop.\nAll of it."
  expect schema.definitions.map(definition => definition.comment) == [
    "Don't use this.",
    "An order.\n\n  Indented.\nSince May.\nBelow its annotation.\nAfter its brace.",
    "On one line.",
    "",
  ]

  expect fields_of(schema, "shop.Order").map(field => field.comment)
    == ["Its number.\nNever reused.", "", "", "The second's.", "With no semicolon."]

  expect schema.definitions[2].body is :enum(cases) and cases.all(case => case.comment == "")
  expect schema.definitions[3].body is :variant([cash]) and cash.comment == "Coins too."
}

test "a comment on an item's line is attached, however the item goes on" {
  schema = schema_of(`
    record Order  // What was asked for.
    {
      1 tags: list<text> = [  // Its labels.
        "new",  // Inside a value.
      ];
      2 note: text  // For the packer.
        = "";  // Often empty.
    }
    enum Size { 0 small; };  // On one line.
    `)

  expect schema.definitions.map(definition => definition.comment)
    == ["What was asked for.", "On one line."]
  expect fields_of(schema, "Order").map(field => field.comment)
    == ["Its labels.", "For the packer.\nOften empty."]
}
