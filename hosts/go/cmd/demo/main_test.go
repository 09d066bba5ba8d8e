package main

func Example() {
	main()
	// Output:
	// Kadıköy Sahaf
	//   Calculus          310,00 TL
	//   Tutunamayanlar    129,50 TL
	//   İnce Memed         62,50 TL
	//   shipping            0,00 TL
	// Beyazıt Kitap
	//   Huzur              70,00 TL
	//   Çalıkuşu           35,25 TL
	//   shipping           54,90 TL
	// Unavailable: Aylak Adam
	// Unshippable: Yaban
	// Total: 662,15 TL, and no basket is cheaper
}
