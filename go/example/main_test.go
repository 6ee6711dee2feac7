package main

// README.md shows this program, and its output.
func Example() {
	main()
	// Output: expect 4032 requests, and have room for 4375
}
