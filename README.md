# Allergens After Substitutions

Works out a customized dish's allergens from its recipes, and shows where an order terminal's old
Python routine, in legacy/, gets them wrong.
