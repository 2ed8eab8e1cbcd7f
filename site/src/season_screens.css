/* Gold leaf on dark wood. */
.honors {
  display: grid;
  gap: 1rem;
  padding: 2.5rem 2rem;
  border-radius: 3rem 3rem 0.5rem 0.5rem;
  outline: 2px solid var(--brass);
  outline-offset: -0.9rem;
  background: linear-gradient(100deg, #3c2313, #52321b 45%, #3c2313);
  color: var(--chalk);
  font-family: var(--font-heading);
  text-align: center;
  overflow-wrap: anywhere;
}

.honors h1 { color: var(--brass); letter-spacing: 0.2em; text-transform: uppercase }
.honors a { display: grid; padding-top: 1rem; border-top: 1px solid #e9bd5a55; color: inherit; font-size: 1.1rem; text-decoration: none }
.honors a:hover span { text-decoration: underline }
.honors b { color: var(--brass); font-size: 1.6rem }
.honors small { color: #d9c9b2; font-size: 0.9rem }
