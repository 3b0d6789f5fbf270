
3291728096 15628 28 2 5055
